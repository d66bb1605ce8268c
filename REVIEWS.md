# Reviews

## 2027-01-07, at a48f03f

One small bug, in reloading. No sample, time, flag or status was wrong for the files in use.

### Bug: a changed file is never taken up if its size and modification time are the same

**Input.** Two versions of the stations file have the same date, as in archives that are built with a
fixed one. The second moves alps's lower stop from -90 to -10.

    mkdir a b
    cp example/stations.json a/s.json
    sed 's/\[-90, 450\]/[-10, 450]/' example/stations.json > b/s.json
    touch -d 2027-01-01 a/s.json b/s.json
    tar cf a.tar -C a s.json; tar cf b.tar -C b s.json
    tar xf a.tar
    tmp/main --listen 127.0.0.1:7400 --stations s.json --orbits example/orbits.json &
    sleep 3; cp -p b/s.json s.json; sleep 70
    python3 example/ask.py 127.0.0.1:7400 demo-1 alps --time 2027-01-07T12:00:00Z --size 64

**The right answer** begins at 296.11°. README.md says that a file is taken up "within a few seconds of
a change", and allows rewriting in place. Rule 8 in NOTES.md says that a good change takes effect.

**The program** still began at -63.89° after 70 seconds, which is 54° past the new stop, and logged
nothing. `tar xf b.tar` in place of `cp -p` did the same here. SIGHUP put it right, and a plain `cp` was
taken up. It needs the size and the time to match exactly, so it will be rare.

### For the owner to decide

**With top speeds, should the path between samples clear the hills?** Only the samples have to, which
was decided before there were speeds, when no full packet had been seen to cut a hill. But an antenna
that's outrun goes straight to where it rejoins, whatever the packet's size.

Give alps speeds of 1 and 1, and the skyline `[[0, 6], [30, 6], [30.01, 60], [35, 60], [35.01, 6]]`. Ask
for demo-1 from 2027-02-22T06:00:00Z, with 1,200 bytes. Of the 77 samples, 06:24:33 (248.54, 83.68) is
followed by 06:27:28 (423.21, 14.25), and that move crosses the mast 34° below its top. Flags 2 and 4
are set, as for any outrun pass, and nothing says that a hill is crossed. That could hurt a station
that transmits as it moves.

| In 1,000 requests for a full packet, one pass after another | Paths that cut a hill by over 0.05° | Deepest |
|-|-|-|
| That mast, the example's skyline or a 25° hill, without speeds | 0 | |
| That mast, at 3° a second | 6 | 7° |
| That mast, at 1° a second | 55 | 34° |
| The example's skyline, at 0.5° a second | 42 | 1° |
| A 25° hill, at 0.5° a second | 377 | 11° |

README.md advised a full packet as the cure, and is corrected with this review.

### What else was tried, with nothing found

- 2,100 drawn orbits and stations, with offsets, speeds, positions, narrow stops and sites at the
  poles, against a separate model that looks at every second. For 476 of them, the table was also
  compared with the best of every start and turn.
- 5,000 drawn requests that were meant to be slow, most with the slowest antennas under passes of 18
  hours. The four slowest took 36 to 43 ms when they were timed again.
- Over 60 odd files: epochs with zones, fractions and leap seconds, long and extreme numbers, repeated
  and misspelled keys, pairs of the wrong length, long names and a byte order mark. Each was read
  rightly or refused.
- Reloading through swapped links and folders, and after a file was cut short, removed, replaced by a
  pipe or a folder, or broken for 75 seconds. Also 30,000 orbits that were renamed into place every 0.5
  to 3 seconds for a minute, and 500 SIGHUPs in a row.
- Datagrams of 0 to 65,507 bytes, the first and last times, a repeat, a reply sent as a request,
  callers that had gone, 50 callers at once, an orbit that expired while the server ran, a second server
  on the same port, and a restart.

## 2027-01-07, at 52a9ead

A second review of the same code, which looked where the first didn't. No new bug. The bug and the
question above are still open.

### For the owner to decide

None of these breaks a written rule, but each could cost a station a pass or its signal. Worst first.

**Is "a day or less" the right advice for a low orbit's age limit?** README.md gives it, and says that
the model has no equatorial bulge, but not what that costs. I integrated demo-1 with the bulge (J2),
from the server's own position and velocity some hours before each of 46 passes at alps, and compared
the highest samples. With the bulge left out, the two agreed to 0.01°. So the server does what SPEC.md
asks, but with day-old elements a dish would miss a real satellite.

| Age of the elements | Median miss | Worst |
|-|-|-|
| 1 hour | 2° | 6° |
| 3 hours | 5° | 13° |
| 6 hours | 12° | 26° |
| 24 hours | 44° | 53° |

**Should rounding be able to split a pass?** NOTES.md has passes judged on rounded angles. Over a slope,
that can hide a satellite for a second while it's climbing clear. Give demo-1 a `semi_major_axis_km` of
26560 and a `mean_anomaly` of 250, and ask for alps from 2027-01-09T01:00:00Z. The reply is a pass of
two seconds, 01:35:44 to 01:35:45, with no flag. Asking from a second after each set gives 01:35:48 to
01:35:50, and only then 01:35:52 to 02:07:01. Unrounded, it's one pass from 01:35:46. A station that asks
just once loses that half hour. Over alps, rounding split 18 of 596 passes at that height, and 1 of 2,096
low ones. It split none over a level skyline.

**Should a thin mast end a pass?** Passes are judged at whole seconds, so a mast that's crossed between
two of them isn't seen. Give alps the skyline `[[0, 6], [30, 6], [30.01, 60], [30.5, 60], [30.51, 6]]`,
and ask for a full packet of the pass of demo-1 that rises at 2027-01-16T11:40:13Z. The sample 11:44:37
(29.26, 32.77) is followed by 11:44:39 (30.52, 32.51), which crosses the mast 27° below its top. Unlike
the first review's case, this needs no top speeds, and no flag is set. It happened 26 times in 463 tables.

**Should the example client take a time with no zone as UTC?** It takes it as local time, though it
prints only UTC. With `TZ=EST5`, `--time 2027-01-07T12:00:00` for demo-1 and alps skips the pass at
12:23:43Z and gives the next morning's. README.md's example has the `Z`, and is right in any zone.

### What else was tried, with nothing found

- 6,000 orbits at the edges of Kepler's equation, with eccentricities around 0.8 and up to 0.99352, each
  for 18 hours. No request was dropped, and every sample was within 0.008° of a separate model.
- Asking for pass after pass for ten days, for 140 orbits from low ones out to the Moon's distance. On
  587 passes that were followed whole, a full packet's path was within 0.07° of the satellite at each
  point checked. With 64 bytes it was up to 45° off.
- 23 ways to change a file, each by a relative and an absolute path: a link to another folder, a hard
  link, a link to itself, a folder that's removed or renamed, a writer that pauses or dribbles, dates in
  1960 and 2400, and JSON nested a million deep. The good version was in use within about two seconds.
- 100 reloads of 30,000 orbits while 80 costly requests were always waiting. Each took under two seconds,
  and memory stayed near 160 MB, with no growth in threads or open files. Then a pause of 40 seconds by
  SIGSTOP with a change during it, and SIGTERM while busy.
- A stations file of 42 MB, renamed into place every three seconds. Each version was taken up, and no
  request waited over 0.2 seconds.
- A log that's never read, closed or on a full disk, while a broken file was reloaded over and over.
- Names with escapes, emoji, a NUL or a leading space. Files in Latin-1 or UTF-16, one document twice or
  inside another, the two files swapped, and an offset in the wrong place. Each was read rightly or refused.
- Listening on `[::1]` and `localhost`.

Two trifles. SIGHUP ends the server if it comes before it's listening, which took under 30 ms with
30,000 orbits. The example client prints a traceback for a time before 1970 or a name of over 255 bytes.

# Reviews

## 2027-01-07, at a48f03f

One small bug, in reloading. No sample, time, flag or status was wrong for the files in use.

### Bug: a changed file is never taken up if its size and modification time are the same

**Input.** Two versions of the stations file have the same date, as in archives that are built with a
fixed one. The second moves alps's lower stop from -90 to -10.

    mkdir a b
    cp example/stations.json a/s.json
    sed 's/\[-90, 450\]/[-10, 450]/' example/stations.json > b/s.json
    touch -d 2027-01-01 a/s.json b/s.json
    tar cf a.tar -C a s.json; tar cf b.tar -C b s.json
    tar xf a.tar
    tmp/main --listen 127.0.0.1:7400 --stations s.json --orbits example/orbits.json &
    sleep 3; cp -p b/s.json s.json; sleep 70
    python3 example/ask.py 127.0.0.1:7400 demo-1 alps --time 2027-01-07T12:00:00Z --size 64

**The right answer** begins at 296.11°. README.md says that a file is taken up "within a few seconds of
a change", and allows rewriting in place. Rule 8 in NOTES.md says that a good change takes effect.

**The program** still began at -63.89° after 70 seconds, which is 54° past the new stop, and logged
nothing. `tar xf b.tar` in place of `cp -p` did the same here. SIGHUP put it right, and a plain `cp` was
taken up. It needs the size and the time to match exactly, so it will be rare.

### For the owner to decide

**With top speeds, should the path between samples clear the hills?** Only the samples have to, which
was decided before there were speeds, when no full packet had been seen to cut a hill. But an antenna
that's outrun goes straight to where it rejoins, whatever the packet's size.

Give alps speeds of 1 and 1, and the skyline `[[0, 6], [30, 6], [30.01, 60], [35, 60], [35.01, 6]]`. Ask
for demo-1 from 2027-02-22T06:00:00Z, with 1,200 bytes. Of the 77 samples, 06:24:33 (248.54, 83.68) is
followed by 06:27:28 (423.21, 14.25), and that move crosses the mast 34° below its top. Flags 2 and 4
are set, as for any outrun pass, and nothing says that a hill is crossed. That could hurt a station
that transmits as it moves.

| In 1,000 requests for a full packet, one pass after another | Paths that cut a hill by over 0.05° | Deepest |
|-|-|-|
| That mast, the example's skyline or a 25° hill, without speeds | 0 | |
| That mast, at 3° a second | 6 | 7° |
| That mast, at 1° a second | 55 | 34° |
| The example's skyline, at 0.5° a second | 42 | 1° |
| A 25° hill, at 0.5° a second | 377 | 11° |

README.md advised a full packet as the cure, and is corrected with this review.

### What else was tried, with nothing found

- 2,100 drawn orbits and stations, with offsets, speeds, positions, narrow stops and sites at the
  poles, against a separate model that looks at every second. For 476 of them, the table was also
  compared with the best of every start and turn.
- 5,000 drawn requests that were meant to be slow, most with the slowest antennas under passes of 18
  hours. The four slowest took 36 to 43 ms when they were timed again.
- Over 60 odd files: epochs with zones, fractions and leap seconds, long and extreme numbers, repeated
  and misspelled keys, pairs of the wrong length, long names and a byte order mark. Each was read
  rightly or refused.
- Reloading through swapped links and folders, and after a file was cut short, removed, replaced by a
  pipe or a folder, or broken for 75 seconds. Also 30,000 orbits that were renamed into place every 0.5
  to 3 seconds for a minute, and 500 SIGHUPs in a row.
- Datagrams of 0 to 65,507 bytes, the first and last times, a repeat, a reply sent as a request,
  callers that had gone, 50 callers at once, an orbit that expired while the server ran, a second server
  on the same port, and a restart.

# Antenna Pointing Lookup

A UDP server for ground stations. A station sends a satellite, its own name and a time. It gets back
the next pass's rise and set times, and a table of where to point that clears its hills, stays
within its antenna's limits and top speeds, and fits in one packet.

## Running it

    stet build
    tmp/main --listen 127.0.0.1:7400 --stations example/stations.json --orbits example/orbits.json

Then ask from another terminal, with the example client:

    $ python3 example/ask.py 127.0.0.1:7400 demo-1 alps --time 2027-01-07T12:00:00Z --size 76
    rise 2027-01-07T12:23:43Z
    set  2027-01-07T12:31:04Z
    2027-01-07T12:23:43Z  az  -63.89  el  5.79
    2027-01-07T12:26:08Z  az  -41.67  el 22.95
    2027-01-07T12:26:54Z  az  -22.41  el 31.30
    2027-01-07T12:27:40Z  az    8.93  el 36.16
    2027-01-07T12:29:05Z  az   58.10  el 24.49
    2027-01-07T12:31:04Z  az   80.23  el  8.75

The negative azimuths are the starting turn: this pass crosses north, and the antenna stays further
from its stops by starting at -64° than at 296°.

The client prints UTC, and takes a `--time` with no zone as UTC too.

If the station has [top speeds](#top-speeds), add `--position AZIMUTH ELEVATION` to say where its
antenna is at that time, in degrees. The example's stations have none.

Requests aren't authenticated or rationed, and a few dozen of the costliest a second keep every
station waiting. So listen only on a network that you trust.

## The two files

Each is a JSON object whose keys are names. The server takes up each file by itself, whole or not at
all, within a few seconds of a change, whatever state the other is in. SIGHUP rereads both at once.
- A file that has a mistake, or can't be read, is logged by name. Its last good version stays in use
  until it's put right, though an orbit still expires. At startup, such a file stops the server, with
  exit code 2.
- A file may be replaced by a rename every few seconds. One that's rewritten in place has to stay the
  same for a second or two.
- A change that keeps the file's size and date, as `cp -p` may, is taken up too. To see it, the server
  reads both files through once a second. It logs nothing about a good file that hasn't changed.
- Each reply comes from one version of each file. If both change together, a reply may briefly come
  from the new version of one and the old version of the other.

A station, as in [example/stations.json](example/stations.json), has:

| Field | What it is |
|-|-|
| `site` | `latitude`, `longitude` (east is positive) and `altitude_m`, on the WGS 84 ellipsoid |
| `skyline` | `[azimuth, elevation]` points, with azimuths rising from 0 to 359.99. Straight lines join them, and the last joins the first |
| `antenna` | `[min, max]` for `azimuth`, within ±1080, and for `elevation`, within ±90. It may also have a `speed`, such as `{"azimuth": 3, "elevation": 1.5}`, in degrees a second. Both are needed, each a number from 0.1 to 360. It may have an [`azimuth_offset`](#a-mount-that-doesnt-face-true-north) too, a number from -180 to 180 |

An orbit, as in [example/orbits.json](example/orbits.json), has:

| Field | What it is |
|-|-|
| `epoch` | When the elements were true, in RFC 3339 |
| `max_age_hours` | How far from the epoch they may be used. The example's is a century so that it keeps working. For a real orbit, see [how far off it can be](#how-far-off-a-real-satellite-can-be) |
| `semi_major_axis_km`, `eccentricity` | The ellipse, whose perigee has to be 100 km up |
| `inclination`, `ascending_node`, `argument_of_perigee`, `mean_anomaly` | Against the equator and equinox of date |

Angles are in degrees. Those of a skyline or an antenna have at most two decimal places, and so do
speeds. Azimuth runs clockwise: from true north in a skyline, and from the axis's zero everywhere else.
The model is two bodies and a turning Earth. It has no drag, equatorial bulge or refraction.

## How far off a real satellite can be

**On a real low orbit, the tables suit only a wide beam and fresh elements.** To measure that, demo-1
was integrated with the Earth's bulge, and compared with the highest sample of each of 50 passes:

| Age of the elements | Median miss |
|-|-|
| An hour | about 2° |
| Six hours | about 12° |
| A day | about 43° |

## A mount that doesn't face true north

An antenna's `azimuth_offset` is **what its azimuth axis reads when it faces true north.** Without
one, it's 0. If yours then reads 2.5°, write:

    "antenna": { "azimuth": [-90, 450], "elevation": [5, 90], "azimuth_offset": 2.5 }

A satellite that's due east is now sent as 92.5°, and the table above begins at -61.39° instead of
-63.89°. If the axis reads 355.75° at true north, write -4.25, and that table begins at -68.14°. The
sum is exact, and isn't reduced to 0°–360°.

- The skyline stays as it was surveyed, from true north. An offset doesn't move the hills, or when the
  satellite clears them.
- The antenna's `azimuth` limits, a request's position and a reply's samples are all what the axis
  reads. So the turn is chosen with the offset already added, and it may not be the same one. With
  -30, that table can't begin at -93.89°, which is past the stop, so it begins at 266.11°.
- There's no offset for elevation, and the example's stations have none for azimuth.

## Top speeds

A move is **in time** if neither axis changes by more than its speed times the seconds taken. That's
judged on angles as they're sent, with the cable's turns in them. The axes move together, and
acceleration is ignored. For an antenna without a `speed`, every move is in time.

For one that has it, the table is chosen like this:
- A way follows one stretch of the pass, from any second and on any turn, without unwinding or going
  past a stop.
- If the request has a position, the move from there to the way's start has to be in time. It may be
  of any length, so the antenna can unwind before the table. The server remembers no position, and
  without one the antenna is taken to be waiting at the table's first sample.
- Along a way, the antenna takes each second that it can get to in time from the last one that it
  took. So where the satellite outruns it, it rejoins as soon as it can.
- The way that takes the most seconds wins. Ties go to the one whose seconds stay furthest from the
  azimuth stops, then to the lowest starting azimuth, and then to the earliest start.
- Thinning keeps the first, highest and last of the seconds taken. Rise and set still follow the
  skyline alone, and a pass with no second that the antenna can get to is passed over.

## Passes that only graze

Rounding can split a few seconds off a pass that runs close to a slope. So there's one limit on how
slight a pass can be. A second **grazes** if its direction, rounded as it's sent, would be hidden were
it 0.01° lower, either at its own bearing or at 0.01° to one side. A pass is passed over, without a
word, if every second grazes from the rise to the set that would be sent. For a pass that's under way,
that's what is left of it. Any other pass is given however brief it is, with its grazing seconds.

## The protocol

Numbers are big-endian. A time is whole Unix seconds, and an angle is hundredths of a degree.

A request is one datagram:

| Bytes | Field |
|-|-|
| 4 | `APQ1`, or `APQ2` to give a position |
| 4 | An id, which the reply repeats |
| 8 | The time to look from, up to the end of the year 9999 |
| 6, in `APQ2` only | Where the axes are at that time: azimuth (4, signed) and elevation (2, signed) |
| 1 + n | The size of the satellite's name, and the name in UTF-8 |
| 1 + n | The same for the station |
| the rest | Zeros, to make at least 64 bytes in all |

A position may be behind a hill or outside the station's limits, since antennas get stowed. Beyond
±1080° or ±90°, it's malformed.

**A reply is never larger than its request,** or than 1,200 bytes. So pad a request to the size of
packet that you want back: 64 bytes has room for 4 samples, and 1,200 for 146. A datagram that
doesn't begin with `APQ1` or `APQ2`, or has under 9 bytes, gets no reply. If a reply is lost, ask
again.

A reply begins with `APR1`, the id, and a byte of status:

| Status | Meaning | What follows |
|-|-|-|
| 0 | A pass | See below |
| 1 | No pass that the antenna can reach in time, and that does more than [graze](#passes-that-only-graze), in the next 24 hours or before the orbit data expires | The last time that was searched (8) |
| 2 | The request is malformed | |
| 3 | The satellite is unknown | |
| 4 | The station is unknown | |
| 5 | The orbit data is past its age limit, now or at the time asked | |
| 6 | The request has a position, but the station has no top speeds. Statuses 2 to 5 come first | |

A pass goes on with:

| Bytes | Field |
|-|-|
| 1 | Flags. 1: the pass was cut short, after 18 hours or because the orbit data expires. 2: the antenna doesn't follow every second of it. 4: it follows fewer seconds than if it had no top speeds, which always comes with 2. 8: the path between samples crosses the skyline |
| 2 | The number of samples, which is at least 1 |
| 8 | Rise: the first second that's clear of the skyline, or the time asked if it's already up |
| 8 | Set: the last such second |
| 8 each | A sample: seconds after the rise (2), azimuth (4, signed) and elevation (2, signed) |

An azimuth is what the axis reads, with the offset and the cable's turns in it, so don't reduce it to
0°–360°. Move steadily from each sample to the next. For the following pass, ask from a second after
the set.

**Flag 8 is set exactly when one of those moves touches the skyline or goes under it,** at any instant.
That can happen when a small packet cuts a corner, across seconds that the antenna doesn't follow, or
at a mast so thin that it's crossed between two seconds, which doesn't end the pass.
- It's judged on the samples as they're sent, the way that the axis really turns, with the offset taken
  off. So a packet of another size may get another answer.
- It's only a warning, and changes no sample, time or other flag.
- The move from a request's position to the first sample isn't judged.

## What's proved, and what's tested

The proofs begin with the stations and orbits as they were loaded, a datagram's bytes and the server's
clock. They end with the reply's bytes. They leave two gaps:
- The satellite is wherever the server's own orbital arithmetic puts it, at whole seconds and rounded
  as it's sent. That arithmetic is only tested.
- The move from the request's position to the first sample can cut through a hill, with no flag.

Proved of every table:
- Every sample is within the rotation limits. With the offset taken off, it faces the satellite at its
  time, and is above the skyline.
- Flag 8 is set exactly when, at some instant of a steady move from one sample to the next, the antenna
  touches the skyline or is under it. An instant is any fraction of the move, and nothing is rounded.
  So without flag 8, the antenna never faces a hill from the first sample to the last.
- With top speeds, the move from each sample to the next is in time, however small the packet. So is
  the move from the request's position to the first sample.
- The satellite is clear of the skyline at each second from the rise to the set. It's hidden a second
  later, unless the pass is flagged as cut short. That happens only after 18 hours, or where the orbit
  data or the year 9999 ends.
- Some second from the rise to the set doesn't graze.
- Thinning keeps the first, highest and last of the seconds that are followed, invents none, and
  leaves them in strict time order. Unless the table is partial (flag 2), those are the rise, the
  satellite's highest point and the set.
- No sample or set time is past the orbit's age limit.

Proved of how much of a pass is followed:
- The table is partial exactly when the antenna can't stay on the satellite for the whole pass: within
  its limits and top speeds, and swinging at most half a turn in any second.
- The antenna never unwinds during a table. Across seconds that are too high or too low, it swings at
  most half a turn, or as far round as the satellite went.
- Without top speeds, if some starting turn keeps the whole pass between the azimuth stops, the only
  seconds that are left out are those that are too high or too low.
- Of the ways to follow one stretch of the pass without unwinding, the table's has the most seconds.
  Ties go to the one that stays furthest from the azimuth stops, and then to the lowest starting
  azimuth.
- With top speeds, a way counts just the seconds that are [taken along it](#top-speeds), and a tie
  that's left goes to the earliest start. An antenna that held back to gain more later might follow
  more. Flag 4 is set exactly when the best way without speeds would have more seconds.

Proved of requests and replies:
- A datagram is read, and its reply is written, as the protocol above says, with the right id, status
  and flags.
- A well-formed request for a known satellite and station is refused in just two cases. It gets status
  5 if the time asked or the server's clock is past the orbit's age limit. Otherwise it gets status 6 if
  it gives a position and the station has no top speeds.
- Taking up a datagram sends at most one reply, which goes to its sender, and is no larger than the
  datagram or than 1,200 bytes.
- Working out a reply always ends, and no number overflows and no index is out of range.

Proved, if the search is right to skip time while the satellite is far below the skyline:
- The pass is the next one that the antenna can reach in time, however brief, unless all of it
  grazes. Status 1 means that there's none up to the time given.
- The satellite is hidden in the second before the rise, unless it was already up at the time asked or
  has been up for over 18 hours.

Only tested:
- The orbital arithmetic. The built server agrees with a separate numerical integration to within its
  rounding, and its parts match textbook examples.
- That the search is right to skip time. That's tried at every second of the fastest, slowest and most
  stretched orbits, and by comparing the search with one that skips nothing.
- Which other samples thinning keeps. It stops early only if nothing is missed by over 0.01°, and a
  full packet's table follows the test passes to within 0.03°.
- Which way is taken when two from the same start tie on everything above.
- That moving the offset, the stops and the position by the same angle adds just that angle to each
  azimuth, and that an offset of 0 gets the same replies as none.
- Reading the two files, and reloading each by itself, also while stations are asking. That's tried on
  drawn runs of edits, mistakes, removals, hung disks and signals, and of edits that keep a file's size
  and date.
- That each datagram which arrives is taken up just once, with its real sender, and that its reply is
  then sent, also under load.

Checked at run time, where a failure would drop just that request: that Kepler's equation converges,
and that the angles and the time to skip are finite and in range.

With 30,000 satellites and 1,000 stations the server starts in 37 MB. A usual request takes under half
a millisecond, with top speeds or without. The costliest that we could build takes about 60 ms without
speeds. With the slowest antenna allowed, under a pass of 18 hours, it takes about 120 ms, and a burst
of those on four cores took the server to 180 MB.

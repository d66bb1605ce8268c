# Antenna Pointing Lookup

This is a UDP server that tells a ground station where to aim its antenna next. A station sends a
satellite's name, its own name and a time. It gets back the times at which the satellite next comes out
from the station's hills and goes behind them again, and a table of where to point in between. Every
direction in the table clears the hills and is within the antenna's limits, and the whole reply fits in
one packet.

The model of an orbit is a simple one. Before you aim at a real satellite, read
[how far off it can be](#how-far-off-a-real-satellite-can-be).

## Running it

Build the server, and start it with a file of stations and a file of orbits:

    stet build
    tmp/main --listen 127.0.0.1:7400 --stations example/stations.json --orbits example/orbits.json

Then use the example client, in another terminal, to ask when the station alps next sees the satellite
demo-1:

    $ python3 example/ask.py 127.0.0.1:7400 demo-1 alps --time 2027-01-07T12:00:00Z --size 76
    rise 2027-01-07T12:23:43Z
    set  2027-01-07T12:31:04Z
    2027-01-07T12:23:43Z  az  -63.89  el  5.79
    2027-01-07T12:26:08Z  az  -41.67  el 22.95
    2027-01-07T12:26:54Z  az  -22.41  el 31.30
    2027-01-07T12:27:40Z  az    8.93  el 36.16
    2027-01-07T12:29:05Z  az   58.10  el 24.49
    2027-01-07T12:31:04Z  az   80.23  el  8.75

Each line after the rise and the set is a **sample**: a time, and the azimuth and elevation that the
antenna's axes should read then, in degrees. The antenna moves steadily from each sample to the next.
An azimuth can be negative, or over 360°, because it also says how far the antenna's cable is wound.

`--size` is the largest reply that you want, in bytes, and a larger one has room for more samples. The
client prints UTC, and takes a `--time` with no zone as UTC too.

Requests aren't authenticated or rationed, and a few dozen of the costliest a second keep every
station waiting. So listen only on a network that you trust.

## How far off a real satellite can be

The model has two bodies and a turning Earth. It has no drag, equatorial bulge or refraction. **On a
real low orbit, the tables suit only a wide beam and fresh elements.** To measure that, demo-1 was
integrated with the Earth's bulge, and compared with the highest sample of each of 50 passes:

| Age of the elements | Median miss |
|-|-|
| An hour | about 2° |
| Six hours | about 12° |
| A day | about 43° |

## The two files

Each file is a JSON object whose keys are names. Angles are in degrees, and azimuth runs clockwise. The
angles of a skyline or an antenna have at most two decimal places.

A station, as in [example/stations.json](example/stations.json), has:

| Field | What it is |
|-|-|
| `site` | `latitude`, `longitude` (east is positive) and `altitude_m`, on the WGS 84 ellipsoid |
| `skyline` | The outline of its hills, as `[azimuth, elevation]` points, with azimuths from true north that rise from 0 to 359.99. Straight lines join them, and the last joins the first |
| `antenna` | The limits of what its axes can read: `[min, max]` for `azimuth`, within ±1080, and for `elevation`, within ±90. It may also have a [`speed`](#an-antenna-with-top-speeds) and an [`azimuth_offset`](#a-mount-that-doesnt-face-true-north) |

An orbit, as in [example/orbits.json](example/orbits.json), has:

| Field | What it is |
|-|-|
| `epoch` | When the elements were true, in RFC 3339 |
| `max_age_hours` | How far from the epoch they may be used. The example's is a century so that it keeps working. For a real orbit, see [how far off it can be](#how-far-off-a-real-satellite-can-be) |
| `semi_major_axis_km`, `eccentricity` | The ellipse, whose perigee has to be 100 km up |
| `inclination`, `ascending_node`, `argument_of_perigee`, `mean_anomaly` | Against the equator and equinox of date |

The server takes up each file by itself, whole or not at all, within a few seconds of a change, whatever
state the other is in. SIGHUP makes it reread both at once.
- A file that has a mistake, or can't be read, is logged by name. Its last good version stays in use
  until it's put right, though an orbit still expires. At startup, such a file stops the server, with
  exit code 2.
- A file may be replaced by a rename every few seconds. One that's rewritten in place has to stay the
  same for a second or two.
- A change that keeps the file's size and date, as `cp -p` may, is taken up too. To see it, the server
  reads both files through once a second. It logs nothing about a good file that hasn't changed.
- Each reply comes from one version of each file. If both change together, a reply may briefly come
  from the new version of one and the old version of the other.

## How a pass is chosen

The server works out the satellite's direction at each whole second, and rounds it to 0.01°, as it will
be sent. The satellite is clear if that direction is above the skyline. One that only touches the
skyline is hidden.

A **pass** is an unbroken run of clear seconds. Its **rise** is the first of them, or the time asked if
the satellite is already up, and its **set** is the last. So a satellite that goes behind a hill and
comes out again makes two passes. A pass is **cut short** after 18 hours, or where the orbit's data
expires. If the satellite is still up after 18 hours, another pass rises a second later.

The station is given the first pass that rises within 24 hours of the time asked, however brief it is.
Two kinds are passed over, without a word:
- A pass is passed over if the antenna can reach no second of it.
- A pass is passed over if every second of it grazes the skyline, since rounding can split a few such
  seconds off a pass that runs close to a slope. A second **grazes** if its direction would be hidden
  were it 0.01° lower, either at its own bearing or at 0.01° to one side. For a pass that's under way,
  only what is left of it counts. Any other pass keeps its grazing seconds.

## How its table is chosen

An antenna may reach its limits, but not go past them. Its azimuth limits are its **stops**. If they're
far enough apart, it can face some directions on more than one **turn** of its cable, such as at -64° or
at 296°. To **unwind** is to swing by more than half a turn, and further that way than the satellite
went. An antenna never has to do that during a table.

A **way** to follow a pass begins at any second, on any turn, and stays with the satellite without
unwinding or going past a stop. It leaves out the seconds that are too high or too low for the antenna,
and carries on after them. The table is made in two steps:
1. The server picks the way that has the most seconds. Ties go to the one that stays furthest from the
   stops, then to the lowest starting azimuth, and then to the earliest start. The pass in the example
   crosses north, and the antenna stays further from its stops by starting at -64° than at 296°.
2. The server **thins** those seconds to fit the packet. It keeps the first, the highest and the last.
   Then it adds the one that a steady move would miss by most, on either axis, until the packet is full
   or nothing is missed by over 0.01°. So a table may not fill its packet.

The table is **partial** if the antenna doesn't follow every second of the pass, as when no turn has
room for all of it. The rise and the set depend on the skyline alone, so a partial table may begin after
the rise or end before the set. Its highest sample is the highest of the seconds that are followed.

## An antenna with top speeds

An antenna is taken to be fast enough for any move, unless it has a `speed`. That gives the top speed of
both axes, in degrees a second. Each is a number from 0.1 to 360, with at most two decimal places. The
example's stations have none.

    "antenna": { "azimuth": [-90, 450], "elevation": [5, 90], "speed": { "azimuth": 3, "elevation": 1.5 } }

A move is **in time** if neither axis changes by more than its speed times the seconds taken. That's
judged on angles as they're sent, with the cable's turns in them. The axes move together, and
acceleration is ignored.

Such a station may also send a **position**, which is where its axes are at the time asked. With the
example client, add `--position AZIMUTH ELEVATION`, in degrees. The server remembers no position, and
without one the antenna is taken to be waiting at the table's first sample.

The pass and its table are chosen as above, with these changes:
- If the request has a position, the move from there to a way's start has to be in time. It may be of
  any length, so the antenna can unwind before the table. A pass with no second that the antenna can get
  to in time is passed over.
- Along a way, the antenna takes each second that it can get to in time from the last one that it took.
  So where the satellite outruns it, it rejoins as soon as it can. It never holds back to gain more
  later, though it may start later.
- Only the seconds that are taken count, both in picking a way and in thinning.

## A mount that doesn't face true north

An antenna's `azimuth_offset` is **what its azimuth axis reads when it faces true north.** It's a number
from -180 to 180. Without one, as in the example's stations, it's 0. If your axis reads 2.5° at true
north, write:

    "antenna": { "azimuth": [-90, 450], "elevation": [5, 90], "azimuth_offset": 2.5 }

A satellite that's due east is now sent as 92.5°, and the example's table begins at -61.39° instead of
-63.89°. If the axis reads 355.75° at true north, write -4.25, and that table begins at -68.14°. The sum
is exact, and isn't reduced to 0°–360°. There's no offset for elevation.

- The skyline stays as it was surveyed, from true north. An offset doesn't move the hills, or when the
  satellite clears them.
- The stops, a request's position and a reply's samples are all what the axis reads, so every choice is
  made with the offset already added. A table may then start on another turn or follow another part of
  the pass, and another pass may be the next within reach. With -30, the example's table can't begin at
  -93.89°, which is past the stop, so it begins at 266.11°.

## The protocol

Numbers are big-endian. A time is whole Unix seconds, and an angle is hundredths of a degree.

A request is one datagram:

| Bytes | Field |
|-|-|
| 4 | `APQ1`, or `APQ2` to give a position |
| 4 | An id, which the reply repeats |
| 8 | The time to look from, up to the end of the year 9999 |
| 6, in `APQ2` only | Where the axes are at that time: azimuth (4, signed) and elevation (2, signed) |
| 1 + n | The size of the satellite's name, and the name in UTF-8 |
| 1 + n | The same for the station |
| the rest | Zeros, to make at least 64 bytes in all |

A position may be behind a hill or outside the station's limits, since antennas get stowed. Beyond
±1080° or ±90°, it's malformed.

**A reply is never larger than its request,** or than 1,200 bytes. So pad a request to the size of
packet that you want back: 64 bytes has room for 4 samples, and 1,200 for 146. A datagram that
doesn't begin with `APQ1` or `APQ2`, or has under 9 bytes, gets no reply. If a reply is lost, ask
again.

A reply begins with `APR1`, the id, and a byte of status:

| Status | Meaning | What follows |
|-|-|-|
| 0 | A pass | See below |
| 1 | No pass that the antenna can reach in time, and that does more than [graze](#how-a-pass-is-chosen), in the next 24 hours or before the orbit data expires | The last time that was searched (8) |
| 2 | The request is malformed | |
| 3 | The satellite is unknown | |
| 4 | The station is unknown | |
| 5 | The orbit data is past its age limit, now or at the time asked | |
| 6 | The request has a position, but the station has no top speeds. Statuses 2 to 5 come first | |

A pass goes on with:

| Bytes | Field |
|-|-|
| 1 | The sum of the flags below |
| 2 | The number of samples, which is at least 1 |
| 8 | Rise: the first second that's clear of the skyline, or the time asked if it's already up |
| 8 | Set: the last such second |
| 8 each | A sample: seconds after the rise (2), azimuth (4, signed) and elevation (2, signed) |

An azimuth is what the axis reads, with the offset and the cable's turns in it, so don't reduce it to
0°–360°. Move steadily from each sample to the next. For the following pass, ask from a second after
the set.

| Flag | Meaning |
|-|-|
| 1 | The pass was cut short, after 18 hours or because the orbit data expires |
| 2 | The table is partial: the antenna doesn't follow every second of the pass |
| 4 | The antenna follows fewer seconds than if it had no top speeds. This always comes with 2 |
| 8 | The path between samples crosses the skyline |

**Flag 8 is set exactly when a move between samples touches the skyline or goes under it,** at any
instant. That can happen when a small packet cuts a corner, across seconds that the antenna doesn't
follow, or at a mast so thin that it's crossed between two seconds, which doesn't end the pass.
- It's judged on the samples as they're sent, the way that the axis really turns, with the offset taken
  off. So a packet of another size may get another answer.
- It's only a warning, and changes no sample, time or other flag.
- The move from a request's position to the first sample isn't judged.

## What's proved, and what's tested

The proofs begin with the stations and orbits as they were loaded, a datagram's bytes and the server's
clock. They end with the reply's bytes. They leave two gaps:
- The satellite is wherever the server's own orbital arithmetic puts it, at whole seconds and rounded
  as it's sent. That arithmetic is only tested.
- The move from the request's position to the first sample can cut through a hill, with no flag.

These things are proved of every table:
- Every sample is within the rotation limits. With the offset taken off, it faces the satellite at its
  time, and is above the skyline.
- Flag 8 is set exactly when, at some instant of a steady move from one sample to the next, the antenna
  touches the skyline or is under it. An instant is any fraction of the move, and nothing is rounded.
  So without flag 8, the antenna never faces a hill from the first sample to the last.
- With top speeds, the move from each sample to the next is in time, however small the packet. So is
  the move from the request's position to the first sample.
- The satellite is clear of the skyline at each second from the rise to the set. It's hidden a second
  later, unless the pass is flagged as cut short. That happens only after 18 hours, or where the orbit
  data or the year 9999 ends.
- Some second from the rise to the set doesn't graze.
- Thinning keeps the first, highest and last of the seconds that are followed, invents none, and
  leaves them in strict time order. Unless the table is partial (flag 2), those are the rise, the
  satellite's highest point and the set.
- No sample or set time is past the orbit's age limit.

These are proved of how much of a pass is followed:
- The table is partial exactly when the antenna can't stay on the satellite for the whole pass: within
  its limits and top speeds, and swinging at most half a turn in any second.
- The antenna never unwinds during a table. Across seconds that are too high or too low, it swings at
  most half a turn, or as far round as the satellite went.
- Without top speeds, if some starting turn keeps the whole pass between the azimuth stops, the only
  seconds that are left out are those that are too high or too low.
- Of the ways to follow one stretch of the pass without unwinding, the table's has the most seconds.
  Ties go to the one that stays furthest from the azimuth stops, and then to the lowest starting
  azimuth.
- With top speeds, a way counts just the seconds that are taken along it, and a tie that's left goes to
  the earliest start. An antenna that held back to gain more later might follow more. Flag 4 is set
  exactly when the best way without speeds would have more seconds.

These are proved of requests and replies:
- A datagram is read, and its reply is written, as the protocol above says, with the right id, status
  and flags.
- A well-formed request for a known satellite and station is refused in just two cases. It gets status
  5 if the time asked or the server's clock is past the orbit's age limit. Otherwise it gets status 6 if
  it gives a position and the station has no top speeds.
- Taking up a datagram sends at most one reply, which goes to its sender, and is no larger than the
  datagram or than 1,200 bytes.
- Working out a reply always ends, and no number overflows and no index is out of range.

The search for a pass skips time while the satellite is far below the skyline. These are proved only if
it's right to do so:
- The pass is the next one that the antenna can reach in time, however brief, unless all of it
  grazes. Status 1 means that there's none up to the time given.
- The satellite is hidden in the second before the rise, unless it was already up at the time asked or
  has been up for over 18 hours.

The rest is only tested:
- The orbital arithmetic agrees with a separate numerical integration to within its rounding, in the
  built server, and its parts match textbook examples.
- The search is right to skip time. That's tried at every second of the fastest, slowest and most
  stretched orbits, and by comparing the search with one that skips nothing.
- Thinning chooses its other samples well. It stops early only if nothing is missed by over 0.01°, and a
  full packet's table follows the test passes to within 0.03°.
- The last ties between ways are settled as they should be. Those are the tie that goes to the earliest
  start without top speeds, and any tie between two ways from the same start.
- Moving the offset, the stops and the position by the same angle adds just that angle to each azimuth,
  and an offset of 0 gets the same replies as none.
- The two files are read correctly, and each is reloaded by itself, also while stations are asking.
  That's tried on drawn runs of edits, mistakes, removals, hung disks and signals, and of edits that keep
  a file's size and date.
- Each datagram that arrives is taken up just once, with its real sender, and its reply is then sent,
  also under load.

The server checks at run time that Kepler's equation converges, and that the angles and the time to skip
are finite and in range. A failure would drop just that request.

`stet prove` checks the proofs, and `stet test --scripts` runs the tests.

## What it costs to run

With 30,000 satellites and 1,000 stations the server starts in 37 MB. A usual request takes under half
a millisecond, with top speeds or without. The costliest that we could build takes about 60 ms without
speeds. With the slowest antenna allowed, under a pass of 18 hours, it takes about 120 ms, and a burst
of those on four cores took the server to 180 MB.

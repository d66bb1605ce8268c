# Notes

## Open questions
None.

## Rules that must always hold
1. No sample aims my antenna at a hill: every one is on the satellite, above my station's skyline.
2. My antenna is never driven past a stop: every sample, as it's sent with any offset in it, is within
   its rotation limits.
3. My antenna never has to unwind in the middle of a table, and if some starting turn fits the whole
   pass, I get all of it that my antenna can tilt to and get to in time.
4. Thinning never loses the first, highest or last sample, and the samples are in strict time order.
5. I'm never given a direction that comes from orbit data past its age limit, even if that data
   was kept from the last good file.
6. The pass that I'm given is the next one that my antenna can reach in time, however brief it is,
   unless all of it grazes.
7. A reply fits one packet, and is never larger than its request, so nobody can use the server to
   multiply a flood.
8. A good change to one file takes effect, whatever its size and date, and whatever is wrong with the
   other. Taking up one never loses a change to the other, or brings back an earlier version of it.
9. No reply comes from any part of a file that was refused.
10. No table asks my antenna to exceed its top speeds: not between two samples, however small the
    packet, nor from the position that I gave to the first sample.
11. When my axis reads a sample's azimuth at that sample's time, the antenna faces the satellite,
    however my mount is turned from true north.
12. An offset doesn't move my hills, or when the satellite clears them. An offset of 0 gets the same
    replies as none.
13. Without flag 8, my antenna never faces a hill from a table's first sample to its last.

## Other rules
- A direction that only touches the skyline is hidden, but an antenna's stop itself can be reached.
- Passes are judged at whole seconds, on angles that are rounded as they're sent.
- A satellite that goes behind a hill and comes out again makes two passes. So does one that stays up
  for over 18 hours, and the second's rise is then where the first was cut.
- Rise and set follow the skyline alone. So the table may begin after the rise or end before the set,
  and "highest" means the highest that the antenna can follow.
- If no starting turn fits the whole pass, the table covers the longest part that one fits, and is
  flagged as partial.
- A pass with no second that the antenna can reach in time is passed over, without a word.
- Whether all of a pass grazes is judged on every second from its rise to its set, and not just on those
  that the antenna follows. So a table's own samples may all graze.
- Seconds that are too high or too low for the antenna are left out, and the table carries on after
  them. The antenna turns the shorter way, or the way that the satellite went, whichever is better for
  the rest of the pass. It goes the long way round only as far as the satellite did. An exact half
  turn, as when a satellite crosses straight overhead, can go either way too.
- Of the ways to follow a pass for equally many seconds, the one that stays furthest from the stops is
  chosen, then the one that starts at the lowest azimuth, and then the one that starts earliest. A
  position only rules out the starts that are too far away, so the nearest isn't preferred.
- With top speeds, the antenna takes each second of its way that it can get to in time from the last
  one that it took. It never holds back to gain more later, though it may start later. The seconds
  that it's too slow for have to be between the azimuth stops too, or the way ends there.
- If two ways from the same start are as good for the rest of the pass, the antenna takes the one that
  it rejoins sooner, then the one with the shorter swing, and then the anticlockwise one.
- Every choice of a turn or a way is made on what the axis reads. So with an offset, a table may start
  on another turn or follow another part of the pass, and another pass may be the next within reach.
- A position is for the time asked, even if the pass that's given is a later one.
- Thinning adds the sample that a steady move would miss by most, on either axis, until the packet is
  full or nothing is missed by over 0.01°. So a table may not fill its packet.
- The age limit applies before the epoch as well as after it. Data exactly at its limit is still used.
- Names are matched exactly, and have 1 to 255 bytes. An unknown satellite is reported before an
  unknown station.

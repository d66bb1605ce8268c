# Notes

## Open questions
None.

## Rules that must always hold
1. No sample aims my antenna at a hill. Without flag 8, it never faces one between samples either.
2. My antenna is never driven past a stop: every sample, as it's sent with any offset in it, is within
   its rotation limits.
3. My antenna never has to unwind in the middle of a table, and if some starting turn fits the whole
   pass, I get all of it that my antenna can tilt to and get to in time.
4. Thinning never loses the first, highest or last sample, and the samples are in strict time order.
5. I'm never given a direction that comes from orbit data past its age limit, even if that data
   was kept from the last good file.
6. The pass that I'm given is the next one that my antenna can reach in time, however brief it is,
   unless all of it grazes.
7. A reply fits one packet, and is never larger than its request, so nobody can use the server to
   multiply a flood.
8. Every reply comes from good versions of the two files, and from no part of one that was refused. A
   good change to one file takes effect, whatever its size and date, and whatever is wrong with the
   other. Taking it up never loses a change to the other, or brings back an earlier version of it.
9. No table asks my antenna to exceed its top speeds: not between two samples, however small the
   packet, nor from the position that I gave to the first sample.
10. When my axis reads a sample's azimuth at that sample's time, the antenna faces the satellite. The
    way that my mount is turned from true north changes only what the axis reads, and not where my
    hills are or when the satellite clears them.

## Other rules
- Grazing is judged on the pass's seconds, and not just on those that the antenna follows. So a table's
  own samples may all graze.
- Across seconds that are too high or too low, the antenna turns the shorter way, or the way that the
  satellite went, whichever is better for the rest of the pass. An exact half turn, as when a satellite
  crosses straight overhead, can go either way too.
- If two ways from the same start are as good for the rest of the pass, the antenna takes the one that
  it rejoins sooner, then the one with the shorter swing, and then the anticlockwise one.
- The seconds that an antenna is too slow for have to be between the azimuth stops too, or the way ends
  there.
- A position is for the time asked, even if the pass that's given is a later one. It only rules out the
  starts that are too far away, so the nearest isn't preferred.
- The age limit applies before the epoch as well as after it. Data exactly at its limit is still used.
- Names are matched exactly, and have 1 to 255 bytes. An unknown satellite is reported before an
  unknown station.
- The numbers of a skyline, and of an antenna's limits, may be written in quotes. A speed or an offset
  may not.

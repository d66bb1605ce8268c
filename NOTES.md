# Notes

## Open questions
- **How is an orbit's age measured?** SPEC.md doesn't say whether it's by the server's clock or at
  the time that was asked about. Both count, which is the safer reading, so the server won't replay
  an old pass from old data.
- **What if no starting turn fits the whole pass?** The table covers the longest part that one turn
  fits, and the reply says that it's partial. The other choice was to refuse the pass.

## Rules that must always hold
1. My antenna is never aimed at a hill: every sample is above my station's skyline.
2. My antenna is never driven past a stop: every sample is within its rotation limits.
3. My antenna never has to unwind in the middle of a table, and if some starting turn fits the whole
   pass, I get the whole pass.
4. Thinning never loses the first, highest or last sample, and the samples are in strict time order.
5. I'm never given a direction that comes from orbit data past its age limit.
6. The pass that I'm given is the next one that my antenna can reach, however brief it is.
7. A reply fits one packet, and is never larger than its request, so nobody can use the server to
   multiply a flood.

# Notes

## Open questions about the spec
- **Which way is forward?** Coils and sensors can't tell: a motor and its mirror image give the same
  signals. So the simulated stand has a roller under the tire, which says only whether the wheel went
  forward, went backward or stood still, as a mechanic would see. It also tells a blocked wheel from
  three dead sensors.
- **What is the current limit?** The spec gives no number. It's 8 A, unless `--limit` sets another.

## Rules that must always hold
1. I only get a table if the forward and backward sweeps agree on six distinct positions.
2. The test current is cut as soon as it passes the limit, and doesn't come back on.
3. A blocked wheel or an impossible sensor pattern never gives me a guessed table.
4. A table that I get turns my wheel forward, with the right coils at each position.
5. The motor is left without power, however the test ends.
6. A sensor or a winding that works is never reported as failed.

# Notes

## Open questions about the spec
- **Is a total that equals the threshold rain?** Here it is, as in "0.2 mm or more".
- **Should windows of different lengths be scored together?** The spec groups by lead time alone,
  so they are, and the report names the lengths that each lead time pools.
- **What if a gauge's readings overlap,** as hourly amounts and daily totals do? Any run of readings
  that fits the window exactly will do. If one run says wet and another says dry, the forecast is
  excluded as a conflict.

## Rules that must always hold
1. A forecast is scored only when readings from its own station cover its exact window, with no gap
   and no overhang. If they do, and they agree on whether it rained, it is scored.
2. A missing observation never passes for dry weather, and no rain is counted twice.
3. Every forecast is counted once, under its own lead time: either scored, or excluded and tallied.
4. The reliability table shows how often each stated probability was scored, and how often it rained.
5. The Brier score is the mean squared gap between probability and outcome.
6. Reliability minus resolution plus uncertainty matches the score, apart from rounding.
7. Input that can't be understood stops the run and is pointed out. It's never skipped or guessed at.

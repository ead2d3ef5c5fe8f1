# Notes

## Open questions
- **Can a pick press two treadles, or an end go through two shafts?** The spec speaks of "the pressed treadle" and "its shaft", so each has one at most. Skeleton tie-ups and lift plans can't be written.
- **Is an end on no shaft, or a pick with no treadle, part of the cloth?** It's taken to be. Nothing lifts there, so the weft shows on top, and that thread is flagged as a float that never ends.
- **What is "one repeat"?** The whole threading by the whole treadling. The cloth is taken to repeat in both directions with no selvedge, so a join is checked even if the weaver means to weave the draft only once.

## Rules that must always hold
1. The warp shows on top exactly where the pressed treadle lifts its shaft.
2. Every float longer than my limit is flagged, warp or weft, face or back, even where one repeat joins the next. Nothing else is flagged.
3. Jumping from float to float takes me to every offender, once each, before it starts again.
4. Taking away a shaft or a treadle never loses threading, ties or treadling unless I've been told what would go, and have agreed.
5. Repeating, mirroring or coloring threads leaves my other threads as they were, and undo brings back exactly what I had.
6. A draft that I save reopens exactly as it was, and neither my unsaved changes nor another file is thrown away without asking.

# Notes

## Open questions about the spec
- **What is the "tightest" clearance when the sides need different gaps?** We take it to be the one
  with the least to spare over its own side's gap. Comparing raw clearances could fail a shaft in
  which the car does fit.
- **May the rails be turned in plan?** We assume not. They move left, right, forward and back, and
  stay square to the axes that the wires' positions are given in.
- **Where are the brackets?** We assume one for each rail at each floor, on the left and right
  walls. So shims limit the position from left to right, and not from front to back.
- **Should shims be counted out in plates?** The spec gives no plate sizes, so we report the total
  thickness behind each bracket.

## Rules that must always hold
1. A survey never passes if the car is too close to any wall at any floor.
2. A survey never passes if a reading is missing, even a whole floor's or a whole wall's.
3. I'm never given a rail position that needs a shim outside my limits.
4. No other position within my shim limits has more to spare at its tightest point.
5. A complete survey never fails if some position would have worked.
6. Every place that's too tight is named, with its floor, its side and how much it's short by.

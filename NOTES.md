# Notes

## Open questions about the spec
The first three can give a PASS, with no warning, that an installer wouldn't want.
- **Should a reading that's implausibly large be questioned?** The spec gives no threshold, so we
  believe it where there's no bracket. A floor with 9999 for "not measured" in its back cells
  passes, and so does one with 16770 mistyped for a failing 1677. The job could instead limit how
  far a reading may stray from the rest of its column.
- **Must a bracket's wire hang level with the rails?** We don't check. A reading meets the wall
  level with its wire, and the example's wires are 689.5 mm in front of the rails, so its shims are
  right only if the side walls are square. If a third wire on the rails' center line finds the wall
  30 mm nearer, that counts for clearance but not for shims. We could warn, or refuse such a job.
- **Is there a greatest gap at the front?** The spec gives none, so the car is centered from front
  to back. A shaft that's 400 mm deeper than the example's passes with about 240 mm between the car
  and the landing's wall. The job could instead give a greatest gap for each side.
- **Which places should a failure name?** We name those that are too tight at the best position,
  which shares a shortfall between opposite walls. So one bulge at the back can mark every floor's
  front, and a smaller bulge may go unnamed until the first is cut back. Likewise only the worst two
  brackets in conflict are named. We could instead list all that's at odds with the opposite wall.
- **What is the "tightest" clearance when the sides need different gaps?** We take it to be the one
  with the least to spare over its own side's gap. Comparing raw clearances could fail a shaft in
  which the car does fit.
- **May the rails be turned in plan?** We assume not. They move left, right, forward and back, and
  stay square to the axes that the wires' positions are given in.
- **Where are the brackets?** We assume one for each rail at each floor, on the left and right
  walls. So shims limit the position from left to right, and not from front to back.
- **Should shims be counted out in plates?** The spec gives no plate sizes, so we report the total
  thickness behind each bracket.

## Rules that must always hold
1. A survey never passes if the car is too close to any wall at any floor.
2. A survey never passes if a reading is missing, even a whole floor's or a whole wall's.
3. I'm never given a rail position that needs a shim outside my limits.
4. No other position within my shim limits has more to spare at its tightest point.
5. A complete survey never fails if some position would have worked.
6. Every place that's too tight is named, with its floor, its side and how much it's short by.

## Other rules
- A clearance that's exactly the required gap passes, and so does a shim that's exactly at a limit.
- If the center falls between two tenths of a millimeter, the odd tenth of room goes to the right or
  the back.
- A length that's finer than 0.1 mm is refused, and never rounded.
- A distance of 0 is refused, since it's often written for "not measured".
- An unknown field, column or floor is refused. So is a floor with two rows, and a row with too few
  or too many cells. A row that's all empty is skipped, wherever it is and however many cells it has.
- Names and headings are case-sensitive. Spaces of any kind around a cell are ignored. A quoted cell
  may have them inside its quotes, but not outside.
- A survey with missing readings is a FAIL, and not INCOMPLETE, if those that were taken already
  show a failure. The missing ones are listed either way.
- With readings missing, the position is fitted to the rest. It's marked provisional, or not for
  installation if the survey failed. If a wall has no reading at any floor, there's no position and
  there are no tables. Brackets in conflict are still named, and so are shortfalls, with that wall
  taken to be far enough away.
- If no position suits the shim limits, no rail position or shims are given. Clearances and
  shortfalls are then those of the best position with the limits set aside, and say so.

# Notes

## Open questions about the spec
- Should "The shaft is wide enough, so try other bracket sizes" ever be held back? As the ticket
  says, it goes by the width alone, and so by the readings that were taken. It's given even if a
  missing reading might show the shaft too narrow, or if a side's gap is so small that the rail and
  the thinnest shims don't fit there with a bracket of any size.

## Rules that must always hold
1. A survey never passes if the car is too close to any wall at any floor.
2. A survey never passes if a reading is missing, even a whole floor's or a whole wall's.
3. I'm never given a rail position that needs a shim outside my limits.
4. No other position within my shim limits has more to spare at its tightest point, except that
   `sill_gap` may use up what's spare at the front.
5. A complete survey never fails if some position would have worked.
6. Every place that's too tight is named, with its floor, its side and how much it's short by.
7. I never get a report from a file in which two readings of one column differ by more than the
   limit, or two wires put one floor's wall further apart than that. No other usable file is
   refused.
8. I'm never given shims from a wire that's more than 100 mm off the rails' center line without
   being told.
9. Every bracket that I'm told to fit is one of my sizes, its shims are within my limits, and
   together they put the rail exactly where the report says. The order counts exactly those
   brackets.
10. No position that my sizes allow has more to spare, with the same exception as in rule 4, so a
    complete survey never fails if some choice of sizes would have worked.
11. No position that keeps the left and right gaps needs fewer special brackets than the report
    names.
12. Every figure in a report that gives a rail position is for that position.
13. `sill_gap` never changes a rail's tip from left to right, a bracket's size or its shims.
14. I'm never given a position that misses `sill_gap` without being told where.
15. Every reading that leaves too little room against any reading of the opposite wall is named.

## Other rules
- The tightest point is the one with the least to spare over its own side's gap.
- The rails aren't turned in plan. They stay square to the axes of the wires' positions.
- Each rail has one bracket at each floor, on the left or right wall. So shims limit the position
  from left to right, and not from front to back.
- Shims are a total thickness, and aren't counted out in plates.
- For a job with `depth`, a failure names the worst two brackets in conflict. So a third may go
  unnamed until those are mended.
- Equal shortfalls come by the job's floors, then its wires, then each wire's list of walls. So do
  equal "too small" lines after an axis's first, by the reading that each adds.
- With `depths`, a position is within the shim limits when some size fits every measured bracket.
  Of two such positions with as much to spare from left to right, the one further left is chosen.
- A size in `depths` may be 0, as `depth` may. Neither field may be null, even beside the other.
- The brackets that no size fits are named for the position that needs the fewest, of those that
  give every left and right reading its gap. Among equals, it's the one with the most to spare from
  left to right, and then the one further left. If the shaft is too narrow for any, it's the center.
  They're named in the job's order of floors, left first. An unmeasured bracket is never named.
- The car is centered from front to back, unless `sill_gap` brings it forward. No gap is too wide to
  pass, and `sill_gap` never changes the verdict or the exit code.
- `gaps.front` outranks `sill_gap`, whatever the verdict. The car stops where the nearest front
  reading has exactly `gaps.front`, and doesn't move if that has nothing to spare.
- The widest front gap is that of any front reading that was taken. So it may not be in the table of
  clearances, which shows each floor's nearest reading, or "missing". Among equals, the job's first
  floor is named for a missed `sill_gap`, and then its first wire.
- `sill_gap` may equal `gaps.front`, and may not be null. Like any length, it may be in quotes.
- The limit in rule 7 is the job's `max_spread`, or else 300 mm. Exactly the limit is accepted.
- If several columns are over that limit, the leftmost is named, with its least and greatest
  readings. Among equal readings, the first in the file is named. Any other fault in the file is
  reported first. The message has no line number, since either reading may be the wrong one.
- Wires that disagree are refused only if nothing else is wrong with the files. The job's first such
  floor is named, with its first such wall of left, right, front and back, and the two wires that
  differ most there. They come in the job's order, and among equals the job's first is taken.
- The warning in rule 8 is given for each side, left first, whenever there's a shims section, even
  if both sides use one wire or a side's shims are all missing. Exactly 100.0 mm gets none.
- Only a bracket's own wire sets its shims. Another wire counts for clearance, and may get the
  bracket a "By wire" line, which changes no verdict, size or order.
- Nearness to the center line is taken at the position that's given, so `sill_gap` can change which
  wires a bracket is checked against. Such a wire gets no rule 8 warning of its own: if it's over
  100 mm off, so is the bracket's, and that side already has one.
- A clearance that's exactly the required gap passes, and so does a shim that's exactly at a limit.
- If the center falls between two tenths of a millimeter, the odd tenth of room goes to the right or
  the back.
- A length that's finer than 0.1 mm is refused, and never rounded.
- A distance of 0 is refused, since it's often written for "not measured".
- An unknown field, column or floor is refused. So is a floor with two rows, and a row with too few
  or too many cells. A row that's all empty is skipped, wherever it is and however many cells it has.
- Names and headings are case-sensitive. Spaces of any kind around a cell are ignored. A quoted cell
  may have them inside its quotes, but not outside.
- A survey with missing readings is a FAIL, and not INCOMPLETE, if those that were taken already
  show a failure. The missing ones are listed either way.
- With readings missing, the position is fitted to the rest. It's marked provisional, or not for
  installation if the survey failed. If a wall has no reading at any floor, there's no position and
  there are no tables. Brackets in conflict are still named, and so are shortfalls, with that wall
  taken to be far enough away. Brackets that no size fits are named only if the left and the right
  wall each have a reading, from any wire.
- If no position suits the shim limits, no rail position, shims or order are given. Clearances and
  shortfalls are then those of the best position with the limits set aside, and say so.

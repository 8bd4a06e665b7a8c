# Notes

## Rules that must always hold
1. A survey never passes if the car is too close to any wall at any floor.
2. A survey never passes if a reading is missing, even a whole floor's or a whole wall's.
3. I'm never given a rail position that needs a shim outside my limits. Every bracket that I'm told
   to fit is one of my sizes, and with its shims it puts the rail exactly where the report says. The
   order counts exactly those brackets.
4. No other position that my sizes and shim limits allow has more to spare at its tightest point,
   except that `sill_gap` may use up what's spare at the front. So a complete survey never fails if
   some position and choice of sizes would have worked.
5. Every place that's too tight is named, with its floor, its side and how much it's short by. So is
   every reading that leaves too little room against any reading of the opposite wall.
6. No position that keeps the left and right gaps needs fewer special brackets than the report
   names.
7. Every figure in a report that gives a rail position is for that position.
8. I'm never given shims from a wire that's more than 100 mm off the rails' center line without
   being told.
9. `sill_gap` never changes a rail's tip from left to right, a bracket's size or its shims.
10. I'm never given a position that misses `sill_gap` without being told where.
11. I never get a report from a file in which two readings of one column differ by more than
    `max_spread`, or two wires put one floor's wall further apart than that. No other usable file is
    refused.

## Other rules
These are the ones that neither SPEC.md nor README.md gives.

### The files
- A length that's finer than 0.1 mm is refused, and never rounded.
- In the job, any length may be in quotes, a bracket's size may be 0, and no field may be null.
- A distance of 0 is refused, since it's often written for "not measured".
- An unknown field, column or floor is refused. So is a floor with two rows, and a row with too few
  or too many cells, unless they're all empty.
- Names and headings are case-sensitive.
- A column that's over `max_spread` is reported only if the file keeps to the layout. Among its
  equal readings, the first in the file is named. The message has no line number, since either
  reading may be the wrong one.
- Wires that disagree are reported only if nothing else is wrong with the files. The job's first
  such floor is named, with its first such wall of left, right, front and back, and the two wires
  that differ most there. They come in the job's order, and among equals the job's first is taken.

### The position
- A clearance that's exactly the required gap passes, and so does a shim that's exactly at a limit.
  No gap is too wide to pass.
- If the center falls between two tenths of a millimeter, the odd tenth of room goes to the right or
  the back.
- If a wall has no reading at any floor, the report has no tables. Brackets in conflict are still
  named, and so are shortfalls, with that wall taken to be far enough away.

### The report's lines
- "The shaft is wide enough" goes by the width of the readings that were taken, and is never held
  back. It's given even if a missing reading might show the shaft too narrow, or if no bracket of
  any size could fit.
- Equal shortfalls come by the job's floors, then its wires, then each wire's list of walls. So do
  equal "too small" lines after an axis's first, by the reading that each adds.
- Special brackets come in the job's order of floors, left first.
- Among equal front gaps, a missed `sill_gap` names the job's first floor, and then its first wire.
- Each side gets its own warning of a wire that's far from the center line, even if both use one
  wire or a side's shims are all missing.
- Nearness to the center line is taken at the position that's given, so `sill_gap` can change those
  warnings, and which wires a bracket is checked against.

# rail-survey

Turns plumb-line measurements of an elevator shaft into rail positions, car clearances and bracket
shims. It finds the straight, vertical rail path that leaves the most to spare at the tightest point
while every bracket stays within your shim limits. One tight floor fails the survey, and a survey
with a missing reading never passes.

The car is centered from front to back, which leaves it far from the landings in a shaft that's
deeper than it needs to be. To bring it forward, give the job the widest gap that you'd like at the
front wall, as in `"sill_gap": 45`. See [Bringing the car forward](#bringing-the-car-forward).

    stet build
    tmp/main example/job.json example/readings.csv

| Exit code | Meaning |
|-|-|
| 0 | PASS |
| 1 | FAIL: a floor is too tight, or no position suits the shim limits |
| 2 | A file or the command line can't be used, or the report couldn't be written |
| 3 | INCOMPLETE: readings are missing, and those that were taken show no failure |

## The job file

Lengths are millimeters, in steps of 0.1, up to a kilometer. As seen from the landing, x grows to
the right and y toward the back, from any origin that you like. Every field but `max_spread` and
`sill_gap` is required, and `brackets` has either `depth` or `depths`.

```json
{
  "floors": ["G", "1", "2", "3", "4"],
  "wires": [
    { "name": "A", "x": 0, "y": 0, "walls": ["left", "front", "back"] },
    { "name": "B", "x": 1500, "y": 0, "walls": ["right", "front", "back"] }
  ],
  "car": { "width": 1400, "depth": 1500 },
  "gaps": { "left": 180, "right": 180, "front": 30, "back": 250 },
  "rails": { "standoff": 25, "height": 62, "from_car_front": 750 },
  "brackets": { "depth": 100, "left_wire": "A", "right_wire": "B" },
  "shims": { "min": 2, "max": 25 }
}
```

From left to right, the shaft holds:

    wall | shims | bracket | rail | standoff | car | standoff | rail | bracket | shims | wall

| Field | Meaning |
|-|-|
| `floors` | Every floor that has to be measured. Each has one bracket for each rail. Add a name for any level of brackets between floors. |
| `wires` | Where each plumb line hangs, and which walls are measured from it. Each wall needs at least one wire. If it has several, the nearest reading sets its clearance. |
| `car` | The car's outside size in plan, including whatever sticks out, such as its sill. |
| `gaps` | The least clearance from the car to each wall. Include what has to fit there, such as a counterweight. |
| `rails` | `standoff` is from the car's side to a rail's tip, `height` from the tip to the rail's back, and `from_car_front` to the rails' center line. |
| `brackets` | `depth` is from the rail's back to the shims. To mix sizes, give `depths` in its place, as described below. Each side's shims are worked out from the readings of the wire that's named here, so take those where the brackets meet the wall. The report warns if that wire is more than 100 mm off the rails' center line, as in the example. |
| `shims` | The least and the greatest total thickness behind one bracket. |
| `max_spread` | How far apart the readings of one column may be, and how far apart two wires may put one floor's wall, as in `"max_spread": 500`. It's 300 if you leave it out, and may be 0. Raise it for a shaft with a real recess or beam, or lower it to catch smaller slips. |
| `sill_gap` | The widest gap that you'd like between the car and the front wall. It can't be less than `gaps.front`. Leave it out to keep the car centered. |

## The readings file

A CSV with a row for each floor, and a column for each wire and wall, in any order after `floor`.
A cell is the distance from the wire to the wall, at right angles to it. Leave it empty if it wasn't
measured. Don't write a placeholder such as 9999.

```csv
floor,A left,A front,A back,B right,B front,B back
G,150,100,1700,150,101,1702
1,148,102,1698,153,103,1699
2,145,104,1695,155,104,1696.5
3,151,99,1703,149,98,1704
4,156,97,1705,146,96,1706
```

The file is refused if the greatest and least readings of any one column differ by more than
`max_spread`, whatever the verdict would have been. Empty cells and absent rows aren't counted.
With 16770 in place of 1696.5, the exit code is 2, and there's only this message:

```text
rail-survey: readings.csv: B back is 1699.0 at floor 1 and 16770.0 at floor 2, which differ by more than the max_spread of 300.0 mm
```

It's also refused if two wires put one wall, at one floor, more than `max_spread` apart. The slip
may then be in the job file, so check the wires' positions as well as their readings. With a third
wire whose x is mistyped as -700 for 700:

```text
rail-survey: readings.csv: A left and C left put the wall 1400.0 apart at floor G, which is more than the max_spread of 300.0 mm
```

A wall with one wire gets no such check, as with the example's left and right walls. There, a wrong
position or a column that's wrong all the way down can still pass. So can a slip that's within the
limit, or one that all of a wall's wires share, such as 9999 in every back cell.

## The report

```text
PASS: every floor has its clearances, and every bracket is within the shim limits.

Rail position in mm:
  From    Left rail's tip  Right rail's tip  Center line
  origin  x = 25.5         x = 1475.5        y = 689.5
  wire A  25.5 right       1475.5 right      689.5 back
  wire B  1474.5 left      24.5 left         689.5 back
  The tips are 1450.0 apart.
  The tightest point is floor 2, back (wire A), with 5.5 to spare.

Clearance in mm:
  Floor           Left          Right         Front           Back
  G      200.5 (+20.5)  199.5 (+19.5)   39.5 (+9.5)  260.5 (+10.5)
  1      198.5 (+18.5)  202.5 (+22.5)  41.5 (+11.5)   258.5 (+8.5)
  2      195.5 (+15.5)  204.5 (+24.5)  43.5 (+13.5)   255.5 (+5.5)
  3      201.5 (+21.5)  198.5 (+18.5)   37.5 (+7.5)  263.5 (+13.5)
  4      206.5 (+26.5)  195.5 (+15.5)   35.5 (+5.5)  265.5 (+15.5)
  The required gaps are left 180.0, right 180.0, front 30.0, back 250.0.
  What's left over is in parentheses.

Shims in mm:
  Floor  Left  Right
  G      13.5   12.5
  1      11.5   15.5
  2       8.5   17.5
  3      14.5   11.5
  4      19.5    8.5
  The limits are 2.0 to 25.0.
  Wire A is 689.5 from the center line, so check the left shims at the brackets.
  Wire B is 689.5 from the center line, so check the right shims at the brackets.
```

A reading meets the wall level with its wire, so a wire that hangs far from the brackets gives the
right shims only if its wall is square. The last two lines warn of that. A side gets one when its
brackets' wire is more than 100 mm in front of or behind the rails' center line. It doesn't change
the verdict or the exit code.

Each measured bracket is also checked, at its listed size, against every other wire that read its
wall at that floor and hangs at least as near the center line as its own. The section ends with a
line for each wire that puts the shims outside the limits, by the job's floors, then left first,
then by the job's wires. These don't change the verdict either, so look for them even in a pass.

```text
  By wire C, the left shims at floor 2 would be -1.0, so check that bracket.
```

With 1677 in place of 1696.5, the report begins as below. The best position shares a shortfall
between opposite walls, so start with the line that says where the shaft is too small.

```text
FAIL: no rail position within the shim limits gives every floor its clearances.

The shaft is too small, wherever the rails go:
  by 7.0 mm between floor 4, front (wire B) and floor 2, back (wire B)
  by 3.0 mm between floor G, front (wire A) and floor 2, back (wire B)
  by 2.0 mm between floor G, front (wire B) and floor 2, back (wire B)
  by 1.0 mm between floor 1, front (wire A) and floor 2, back (wire B)

Too tight, at the best position:
  floor 2, back (wire B): short by 3.5 mm
  floor 4, front (wire B): short by 3.5 mm
```

One bulge can push the car clear of a smaller one. So each axis's closest two readings are followed
by every other reading that isn't listed as too tight, yet leaves too little room against the
opposite one of those two, worst first. With `B back` at 1660 on floor 2 and 1675 on floor 1:

```text
The shaft is too small, wherever the rails go:
  by 24.0 mm between floor 4, front (wire B) and floor 2, back (wire B)
  by 9.0 mm between floor 4, front (wire B) and floor 1, back (wire B)
```

If a rail position is given and a left or right reading is too tight, but the shaft isn't too small
from left to right, it's the brackets that hold the car there. Cutting the wall back may then never
help, so the "Too tight" section ends:

```text
  The shaft is wide enough, so try other bracket sizes before cutting a side wall.
```

## Bringing the car forward

With `sill_gap`, the position is first chosen as above. If any front reading, from any wire, is then
more than `sill_gap` from the car, the car comes straight forward until the widest is exactly that.
With 300 added to the example's back readings, the centered car is up to 193.5 mm from the front
wall. With `"sill_gap": 45`, the section on the rail position ends:

```text
  The tightest point is floor 4, front (wire B), with 7.0 to spare.
  The rails are brought 148.5 forward, for a widest front gap of 45.0.
```

Every figure in the report is for the new position. The verdict, the exit code, the rails' tips from
left to right, the brackets and the shims stay as they were. The move is made whenever the report
gives a rail position, even if the survey failed or is incomplete.

`gaps.front` comes first. If the front wall wanders too much for both, the car stops where the
nearest front reading has exactly that gap, and the widest is then more than you asked for. With
`"sill_gap": 35`, the same shaft gets:

```text
  The tightest point is floor 4, front (wire B), with 0.0 to spare.
  The rails are brought 155.5 forward, for a widest front gap of 38.0.
  The sill_gap of 35.0 isn't met: floor 2, front (wire A) has 38.0.
```

If the front has nothing to spare to begin with, the car doesn't move. A pass doesn't mean that
`sill_gap` was met, but that last line names the widest gap of any position that misses it, moved or
not.

## Several sizes of bracket

Real walls often wander by more than shims can take up. In place of `depth`, list 1 to 20 different
sizes, in any order:

```json
"brackets": { "depths": [80, 100, 120], "left_wire": "A", "right_wire": "B" }
```

A size fits a bracket when the shims that it needs are within the limits, and a position is within
the shim limits when some size fits every measured bracket. Of those, the one with the most to spare
from left to right is chosen, and of two equals, the one further left. If that isn't the center, a
line says so, as in `The bracket sizes and shim limits hold the rails 3.5 off center.`

Where several sizes fit a bracket, it gets the deepest, since thin shims are stiffer. With these
sizes, and 172 in place of 145 in the example's readings, the report ends:

```text
Shims in mm:
  Floor  Left bracket  Left shims  Right bracket  Right shims
  G             100.0        12.0          100.0         14.0
  1             100.0        10.0          100.0         17.0
  2             120.0        14.0          100.0         19.0
  3             100.0        13.0          100.0         13.0
  4             100.0        18.0          100.0         10.0
  The limits are 2.0 to 25.0.
  Wire A is 689.5 from the center line, so check the left shims at the brackets.
  Wire B is 689.5 from the center line, so check the right shims at the brackets.

Brackets to order:
  100.0 mm: 9
  120.0 mm: 1
```

An unmeasured bracket has `missing` in both its cells, and the order ends with a count of those, as
in `not measured: 1`. Like the tables, the order is marked unless the survey passed.

If no position suits your sizes, the survey fails, and there's no position, shims or order. The
report names as few brackets to have specially made as the left and right gaps allow. With 230 in
place of 145, it begins:

```text
FAIL: no rail position keeps every bracket within the shim limits.

Brackets that no size fits, with shims of 2.0 to 25.0 mm:
  the left bracket at floor 2 has 192.0 mm to fill
```

That distance is from the rail's back to the wall, so it's for the bracket and its shims together.
Add the specially made size to `depths`, and run again to get the position, the shims and the order.
Here, 180 leaves 12 mm for shims, and the survey then passes. If the distance is less than your
thinnest shims, or negative, no bracket can fit at that position unless the wall is cut back.

The distances are those at the position that needs the fewest special brackets, which may not be
the one that the clearances are for. If the shaft is too narrow for any position to keep the left
and right gaps, they're those at the center. If the left or the right wall has no reading at all,
the section is left out.

## What's proved and what's tested

These are proved for every valid job and every readings file. A position means one in steps of
0.1 mm, with the car square to the axes. The proofs take Stet's own libraries as given, including
the ones that split a CSV file into cells, trim them, and read and write a number.

They're about the readings, and not the wall between them. In particular, the wall behind a bracket
is taken to be where that bracket's own wire finds it. Another wire never changes its shims.

The command:
- When a report is printed, it and the exit code come from one analysis of the two files that were
  named, and nothing else goes to standard output. The code is then 0 exactly when the report
  begins with PASS. If a file can't be used, or the report can't be written, the code is 2.
  Nothing else gets a survey turned away.

The readings file:
- Each cell is read as its own row's floor and its own heading's wire and wall, with the number
  that's written in it. An empty or absent cell is never a reading.
- A file that's valid CSV is accepted exactly when it keeps to the layout, no two readings from one
  wire to one wall differ by more than `max_spread`, and no two wires put one floor's wall further
  apart than that. No reading is skipped or replaced.
- Blank rows, and spaces around a cell, make no difference. But a space outside a cell's quotes
  isn't valid CSV, and gets the file refused.
- Of the columns that are over `max_spread`, the leftmost is picked, with its least and greatest
  readings and their floors.
- The missing readings are exactly those that the job calls for and the file lacks.

The verdict and the position, where a bracket is within the shim limits if one of the job's sizes
fits it:
- A pass means that every reading that the job calls for was taken, that each has its gap at the
  chosen position, and that every bracket is within the shim limits there.
- A survey fails exactly when no position within the shim limits gives every reading that was taken
  its gap, even if a whole wall is missing. Otherwise it passes if nothing is missing, and is
  incomplete if anything is.
- A chosen position keeps every measured bracket within the shim limits. Before any move for
  `sill_gap`, no other position that does so has more to spare at its tightest point, either from
  left to right or from front to back. Of two with as much to spare from left to right, it's the one
  further left.
- The car moves from there only for a `sill_gap`, and only straight forward. It stops as soon as the
  widest front gap is down to `sill_gap`, or the narrowest is down to `gaps.front`. So the move
  never makes a reading too tight or adds to a shortfall, but it may leave a gap over `sill_gap`.
- `sill_gap` never changes the verdict, whether there's a rail position, the rails' tips from left
  to right, a bracket's size or its shims.
- A position is chosen exactly when every wall has a reading and some position suits the shim
  limits. If none suits them, that's always found, even with a wall missing, and never wrongly.

What the report's lines and table cells say, though that they all get printed is only tested:
- The rail tips, the center line, their distances from each wire and the shims are those of the
  chosen position. A bracket with the listed shims puts its rail's tip where it's listed. If no
  position was chosen, none of these is given.
- Each bracket in the shims table is the deepest of the job's sizes that fits, and its shims are
  within the limits. It's "missing" exactly when it wasn't measured.
- "Brackets to order" is given exactly when a job with `depths` has a shims table, and counts just
  that table's brackets. It has one line for each size in use, shallowest first, and then one for
  any that weren't measured.
- The shims come with a warning for a side exactly when its brackets' wire is more than 100 mm off
  the center line. It names that wire, the side and the distance, and the left one comes first.
- After those, a "By wire" line is given exactly when another wire, at least as near the center
  line, puts a measured bracket's shims outside the limits at its listed size. It names that wire,
  the side, the floor and those shims.
- A wall's clearance at a floor is that of its nearest reading there, or "missing" if one of those
  readings is.
- With a rail position and nothing too tight, the tightest point is named, and no reading has less
  to spare.
- If the shim limits hold the rails off center, a line says how far. With `depth`, it names a
  bracket that allows them no nearer.
- If the rails were brought forward, and only then, a line says how far, and gives the widest front
  gap of any reading at the new position.
- If a front gap is over `sill_gap` at the rail position, and only then, that section's last line
  names a reading with the widest gap, and gives that gap.
- Unless the survey passed, every table's title, and the order's, has a caution in parentheses.
- The shortfalls are exactly the readings that are too tight at the best position, each with its
  floor, side and amount, worst first. Every missing reading is named.
- They end with the advice to try other sizes exactly when a rail position is given that lacks a
  left or right gap, and with the shim limits set aside, another would give every left and right
  reading its gap. That doesn't promise that some size will pass.
- No other position makes the worst shortfall smaller, on either axis, without breaking the shim
  limits. If no position suits those limits, they're set aside.
- With `depth`, the brackets that are named as in conflict are the two that disagree most, by the
  distance given.
- With `depths`, special brackets are named exactly when no position suits your sizes and the left
  and right walls each have a reading. They're the measured ones that no size fits at one position,
  each with the distance to fill there, which may be too small for any bracket.
- Of the positions that keep the left and right gaps, that one needs the fewest special brackets.
  Among equals, it has the most to spare from left to right, and then is furthest left. If none
  keeps those gaps, it's the one that falls short by least.
- A shaft that's too small wherever the car goes always has its closest two readings named, on each
  axis that's too small, with the right amount. One that's large enough never does.
- Every reading that leaves too little room against any reading of the opposite wall is named, as
  too tight or in a "too small" line. Each of those lines has two such readings, and their amount.

These are only tested:
- That a valid job file is accepted, and each of its fields is read into the right place, and that
  `max_spread` is 300 if it's left out. The rules for a valid job are checked whenever one is read.
- Laying the report out: that each of its sections and lines is printed once, in order, and that its
  columns line up. Reports for 3,000 random shafts, about half of them with `depths` and a third
  with `sill_gap`, and with lost cells, rows, columns and walls, are compared with a search of every
  position.
- That a report with no rail position is word for word the same with `sill_gap` as without.
- That the special brackets and the "By wire" lines come in order, and none comes twice.
- That each later "too small" line sets a reading that isn't too tight against one of the closest
  two, and that those lines come once each, worst first.
- Which of several equal front gaps is named for a missed `sill_gap`.
- The rest of the report's wording, including what follows the verdict on its first line, and the
  lines that repeat the job's gaps and shim limits.
- The exit code for a wrong command line, and the messages and line numbers for a file that's
  refused, including which of two equal readings is named, and the floor, wall and wires that are
  named when wires disagree. `--help` exits with 0 and gives no report.
- That the program doesn't crash, which would end it with neither a report nor code 0. Lengths are
  checked for overflow at run time, and a script tries the largest, and a shaft of 50,000 floors,
  with one size, with 20 and with `sill_gap`.

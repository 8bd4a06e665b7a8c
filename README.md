# rail-survey

Before an elevator is installed, a surveyor hangs weighted wires down its shaft, and measures from
them to the walls at every floor. This command turns those readings into a position for the two
guide rails, the car's clearance at each floor, and the shims to pack behind each rail bracket.

It finds the straight, vertical rail path that leaves the most to spare at the tightest point while
every bracket stays within your shim limits. One tight floor fails the survey, and a survey with a
missing reading never passes.

## Running it

From this folder, build the program, and run it on the example:

    stet build
    tmp/main example/job.json example/readings.csv

[The job file](#the-job-file) describes the car, the wires and your limits, and
[the readings file](#the-readings-file) has the measurements. The command prints
[a report](#the-report), which for the example begins:

```text
PASS: every floor has its clearances, and every bracket is within the shim limits.
```

Before you rely on that, read [what a PASS doesn't promise](#what-a-pass-doesnt-promise). The exit
code gives the verdict too:

| Exit code | Meaning |
|-|-|
| 0 | PASS |
| 1 | FAIL: a floor is too tight, or no position suits the shim limits |
| 2 | A file or the command line can't be used, or the report couldn't be written |
| 3 | INCOMPLETE: readings are missing, and those that were taken show no failure |

## The job file

Lengths are millimeters, in steps of 0.1, up to a kilometer. As seen from the landing, x grows to
the right and y toward the back, from any origin that you like. Every field but `max_spread` and
`sill_gap` is required, and `brackets` has either `depth` or `depths`.

```json
{
  "floors": ["G", "1", "2", "3", "4"],
  "wires": [
    { "name": "A", "x": 0, "y": 0, "walls": ["left", "front", "back"] },
    { "name": "B", "x": 1500, "y": 0, "walls": ["right", "front", "back"] }
  ],
  "car": { "width": 1400, "depth": 1500 },
  "gaps": { "left": 180, "right": 180, "front": 30, "back": 250 },
  "rails": { "standoff": 25, "height": 62, "from_car_front": 750 },
  "brackets": { "depth": 100, "left_wire": "A", "right_wire": "B" },
  "shims": { "min": 2, "max": 25 }
}
```

From left to right, the shaft holds:

    wall | shims | bracket | rail | standoff | car | standoff | rail | bracket | shims | wall

| Field | Meaning |
|-|-|
| `floors` | Every floor that has to be measured. Each has one bracket for each rail. Add a name for any level of brackets between floors. |
| `wires` | Where each plumb line hangs, and which walls are measured from it. Each wall needs at least one wire. If it has several, the nearest reading sets its clearance. |
| `car` | The car's outside size in plan, including whatever sticks out, such as its sill. |
| `gaps` | The least clearance from the car to each wall. Include what has to fit there, such as a counterweight. |
| `rails` | `standoff` is from the car's side to a rail's tip, `height` from the tip to the rail's back, and `from_car_front` to the rails' center line. |
| `brackets` | `depth` is from the rail's back to the shims. To mix sizes, give `depths` in its place, as described below. Each side's shims are worked out from the readings of the wire that's named here, so take those where the brackets meet the wall. The report warns if that wire is more than 100 mm off the rails' center line, as in the example. |
| `shims` | The least and the greatest total thickness behind one bracket. |
| `max_spread` | How far apart the readings of one column may be, and how far apart two wires may put one floor's wall, as in `"max_spread": 500`. It's 300 if you leave it out, and may be 0. Raise it for a shaft with a real recess or beam, or lower it to catch smaller slips. |
| `sill_gap` | The widest gap that you'd like between the car and the front wall. It can't be less than `gaps.front`. Leave it out to keep the car centered. |

## The readings file

A CSV with a row for each floor, and a column for each wire and wall, in any order after `floor`.
A cell is the distance from the wire to the wall, at right angles to it. Leave it empty if it wasn't
measured. Don't write a placeholder such as 9999. Blank rows and spaces around a cell are ignored,
but a space outside a cell's quotes isn't valid CSV.

```csv
floor,A left,A front,A back,B right,B front,B back
G,150,100,1700,150,101,1702
1,148,102,1698,153,103,1699
2,145,104,1695,155,104,1696.5
3,151,99,1703,149,98,1704
4,156,97,1705,146,96,1706
```

The file is refused if the greatest and least readings of any one column differ by more than
`max_spread`, whatever the verdict would have been. Empty cells and absent rows aren't counted. The
leftmost such column is named. With 16770 in place of 1696.5, the exit code is 2, and there's only
this message:

```text
rail-survey: readings.csv: B back is 1699.0 at floor 1 and 16770.0 at floor 2, which differ by more than the max_spread of 300.0 mm
```

It's also refused if two wires put one wall, at one floor, more than `max_spread` apart. The slip
may then be in the job file, so check the wires' positions as well as their readings. With a third
wire whose x is mistyped as -700 for 700:

```text
rail-survey: readings.csv: A left and C left put the wall 1400.0 apart at floor G, which is more than the max_spread of 300.0 mm
```

## The report

This is the whole report for the example. Its tightest point is the reading with the least to spare
over its own side's gap.

```text
PASS: every floor has its clearances, and every bracket is within the shim limits.

Rail position in mm:
  From    Left rail's tip  Right rail's tip  Center line
  origin  x = 25.5         x = 1475.5        y = 689.5
  wire A  25.5 right       1475.5 right      689.5 back
  wire B  1474.5 left      24.5 left         689.5 back
  The tips are 1450.0 apart.
  The tightest point is floor 2, back (wire A), with 5.5 to spare.

Clearance in mm:
  Floor           Left          Right         Front           Back
  G      200.5 (+20.5)  199.5 (+19.5)   39.5 (+9.5)  260.5 (+10.5)
  1      198.5 (+18.5)  202.5 (+22.5)  41.5 (+11.5)   258.5 (+8.5)
  2      195.5 (+15.5)  204.5 (+24.5)  43.5 (+13.5)   255.5 (+5.5)
  3      201.5 (+21.5)  198.5 (+18.5)   37.5 (+7.5)  263.5 (+13.5)
  4      206.5 (+26.5)  195.5 (+15.5)   35.5 (+5.5)  265.5 (+15.5)
  The required gaps are left 180.0, right 180.0, front 30.0, back 250.0.
  What's left over is in parentheses.

Shims in mm:
  Floor  Left  Right
  G      13.5   12.5
  1      11.5   15.5
  2       8.5   17.5
  3      14.5   11.5
  4      19.5    8.5
  The limits are 2.0 to 25.0.
  Wire A is 689.5 from the center line, so check the left shims at the brackets.
  Wire B is 689.5 from the center line, so check the right shims at the brackets.
```

### Warnings about the shims

A reading meets the wall level with its wire, so a wire that hangs far from the brackets gives the
right shims only if its wall is square. The last two lines warn of that. A side gets one when its
brackets' wire is more than 100 mm in front of or behind the rails' center line. It doesn't change
the verdict or the exit code.

Each measured bracket is also checked, at its listed size, against every other wire that read its
wall at that floor and hangs at least as near the center line as its own. The section ends with a
line for each wire that puts the shims outside the limits, by the job's floors, then left first,
then by the job's wires. These change no verdict, size or shim.

```text
  By wire C, the left shims at floor 2 would be -1.0, so check that bracket.
```

### When a floor is too tight

With 1677 in place of 1696.5, the report begins as below. The best position shares a shortfall
between opposite walls, so start with the line that says where the shaft is too small.

```text
FAIL: no rail position within the shim limits gives every floor its clearances.

The shaft is too small, wherever the rails go:
  by 7.0 mm between floor 4, front (wire B) and floor 2, back (wire B)
  by 3.0 mm between floor G, front (wire A) and floor 2, back (wire B)
  by 2.0 mm between floor G, front (wire B) and floor 2, back (wire B)
  by 1.0 mm between floor 1, front (wire A) and floor 2, back (wire B)

Too tight, at the best position:
  floor 2, back (wire B): short by 3.5 mm
  floor 4, front (wire B): short by 3.5 mm
```

One bulge can push the car clear of a smaller one. So each axis's closest two readings are followed
by every other reading that isn't listed as too tight, yet leaves too little room against the
opposite one of those two, worst first. With `B back` at 1660 on floor 2 and 1675 on floor 1:

```text
The shaft is too small, wherever the rails go:
  by 24.0 mm between floor 4, front (wire B) and floor 2, back (wire B)
  by 9.0 mm between floor 4, front (wire B) and floor 1, back (wire B)
```

If a rail position is given and a left or right reading is too tight, but the shaft isn't too small
from left to right, it's the brackets that hold the car there. Cutting the wall back may then never
help, so the "Too tight" section ends:

```text
  The shaft is wide enough, so try other bracket sizes before cutting a side wall.
```

### When no position suits the shims

The brackets are on the side walls, so the shim limits only hold the rails from left to right. If no
position suits them all, the survey fails, and no rail position or shims are given. The clearances
and shortfalls are then those of the best position with the limits set aside. A job with one `depth`
has the two brackets that disagree most named, so a third may go unnamed until those are mended.
With 176 in place of 149:

```text
Brackets in conflict, with shims of 2.0 to 25.0 mm:
  the right bracket at floor 3 needs the rails 8.0 mm further right
  than the left bracket at floor 4 allows
```

### When readings are missing

The report lists every missing reading, and fits the position to the rest. The survey is a FAIL if
those already show a failure, and otherwise it's INCOMPLETE, with its tables marked as provisional.
If a wall has no reading at any floor, no position is given.

## Bringing the car forward

The car is centered from front to back, which leaves it far from the landings in a shaft that's
deeper than it needs to be. To bring it forward, give the job a `sill_gap`, which is the widest gap
that you'd like at the front wall.

With `sill_gap`, the position is first chosen as above. If any front reading, from any wire, is then
more than `sill_gap` from the car, the car comes straight forward until the widest is exactly that.
With 300 added to the example's back readings, the centered car is up to 193.5 mm from the front
wall. With `"sill_gap": 45`, the section on the rail position ends:

```text
  The tightest point is floor 4, front (wire B), with 7.0 to spare.
  The rails are brought 148.5 forward, for a widest front gap of 45.0.
```

Every figure in the report is for the new position. The verdict, the exit code, the rails' tips from
left to right, the brackets and the shims stay as they were. The move is made whenever the report
gives a rail position, even if the survey failed or is incomplete.

`gaps.front` comes first. If the front wall wanders too much for both, the car stops where the
nearest front reading has exactly that gap, and the widest is then more than you asked for. With
`"sill_gap": 35`, the same shaft gets:

```text
  The tightest point is floor 4, front (wire B), with 0.0 to spare.
  The rails are brought 155.5 forward, for a widest front gap of 38.0.
  The sill_gap of 35.0 isn't met: floor 2, front (wire A) has 38.0.
```

If the front has nothing to spare to begin with, the car doesn't move. That last line names the
widest gap of any position that misses `sill_gap`, moved or not. The gap may not be in the table of
clearances, which shows only each floor's nearest reading.

## Several sizes of bracket

Real walls often wander by more than shims can take up. In place of `depth`, list 1 to 20 different
sizes, in any order:

```json
"brackets": { "depths": [80, 100, 120], "left_wire": "A", "right_wire": "B" }
```

A size fits a bracket when the shims that it needs are within the limits, and a position is within
the shim limits when some size fits every measured bracket. Of those, the one with the most to spare
from left to right is chosen, and of two equals, the one further left. If that isn't the center, a
line says so, as in `The bracket sizes and shim limits hold the rails 3.5 off center.`

Where several sizes fit a bracket, it gets the deepest, since thin shims are stiffer. With these
sizes, and 172 in place of 145 in the example's readings, the report ends:

```text
Shims in mm:
  Floor  Left bracket  Left shims  Right bracket  Right shims
  G             100.0        12.0          100.0         14.0
  1             100.0        10.0          100.0         17.0
  2             120.0        14.0          100.0         19.0
  3             100.0        13.0          100.0         13.0
  4             100.0        18.0          100.0         10.0
  The limits are 2.0 to 25.0.
  Wire A is 689.5 from the center line, so check the left shims at the brackets.
  Wire B is 689.5 from the center line, so check the right shims at the brackets.

Brackets to order:
  100.0 mm: 9
  120.0 mm: 1
```

An unmeasured bracket has `missing` in both its cells, and the order ends with a count of those, as
in `not measured: 1`. Like the tables, the order is marked unless the survey passed.

### Special brackets

If no position suits your sizes, the survey fails, and there's no position, shims or order. The
report names as few brackets to have specially made as the left and right gaps allow. With 230 in
place of 145, it begins:

```text
FAIL: no rail position keeps every bracket within the shim limits.

Brackets that no size fits, with shims of 2.0 to 25.0 mm:
  the left bracket at floor 2 has 192.0 mm to fill
```

That distance is from the rail's back to the wall, so it's for the bracket and its shims together.
Add the specially made size to `depths`, and run again to get the position, the shims and the order.
Here, 180 leaves 12 mm for shims, and the survey then passes.

The distances are those at the position that needs the fewest special brackets, which may not be
the one that the clearances are for. Among equals, it's the one with the most to spare from left to
right, and then the one further left. If the shaft is too narrow for any position to keep the left
and right gaps, it's the center. An unmeasured bracket is never named, and if the left or the right
wall has no reading at all, the section is left out.

Keep three things in mind before you have a bracket made:
- If the shaft is too small, cut it back and run again first. With the sizes above and 55 in place
  of 145, ten special brackets are named. Once that bulge is cut back to 114, none is needed.
- A special size is used wherever it's the deepest that fits, so choose it as deep as the shims
  allow. In the example with `depths` of [93], one bracket has 119.5 mm to fill. Adding 107 orders
  eight of them, and adding 117.5 orders one.
- A special bracket with too little to fill, even a negative distance, may fit at another position.
  So add the shallowest size that you could have made, and run again, before you cut that wall.

## What a PASS doesn't promise

A PASS is about the readings that you gave, and not about the wall between them.

- **The walls may not be square.** A wall that's measured at one end is taken to be square, so a
  twisted floor can pass with a corner of the car too close. Measure each wall near both its ends.
- **A reading may be wrong.** A slip that's within `max_spread` can pass, and so can one that all of
  a wall's wires share, such as 9999 in every back cell. A wall with one wire, like the example's
  left and right walls, has no other to check it against. There, a wrong position for the wire, or a
  column that's wrong all the way down, can pass too.
- **A bracket may need other shims.** The wall behind it is taken to be where its own wire finds it.
  The warnings that end the shims section don't change the verdict, so read them even in a pass.
- **`sill_gap` may not be met.** No gap is too wide to pass, so look for the line that says so.

## What's proved and what's tested

A surveyor can rely on these guarantees, which are proved for every valid job and readings file:

1. **A pass covers every reading.** Each one that the job calls for was taken, and has its gap at
   the chosen position. One of your sizes fits every bracket there, within the shim limits.
2. **A failure is real.** A survey fails exactly when no position within the shim limits gives every
   reading that was taken its gap.
3. **The position is the best.** No other within the shim limits has more to spare at its tightest
   point, from left to right or from front to back. Only `sill_gap` moves the car from there, and
   that never makes a reading too tight, or changes the verdict, a bracket or a shim.
4. **No tight place is left out.** Every reading that's too tight at the best position is named,
   with its floor, side and shortfall. Those that are missing, or too close to a reading of the
   opposite wall, are named too.
5. **The brackets fit.** Each is the deepest of your sizes that fits. Its shims are within your
   limits, and put the rail where the report says. The order counts exactly those brackets.

A position means one in steps of 0.1 mm, with the car and the rails square to the axes. The proofs
cover what the report's lines and table cells say, but that they all get printed is only tested.
They take Stet's own libraries as given, including those that split a CSV file and read a number.

### Also proved

**The command.** The report and the exit code come from one analysis of the two files that were
named, and the code is then 0 exactly when the report begins with PASS. A survey is turned away,
with code 2, only if a file can't be used or the report can't be written.

**The readings file.** Each cell is read as its own floor, wire and wall, with the number that's
written in it, and an empty one is never a reading. A file that's valid CSV is accepted exactly when
it keeps to the layout and to `max_spread`. Of the columns that are over that limit, the leftmost is
picked, with its least and greatest readings.

**The position.** One is given exactly when every wall has a reading and some position suits the
shim limits. A tie goes to the left. `sill_gap` brings the car forward just as far as it has to and
can. No other position makes the worst shortfall on either axis smaller without breaking the shim
limits, which are set aside if no position suits them. No position that keeps the left and right
gaps needs fewer special brackets than are named.

**The report's figures.** If a rail position is given, the clearances and the shims are for that
position. A wall's clearance at a floor is that of its nearest reading, or "missing" if one of those
is. Shortfalls come worst first, and a shaft that's too small has its closest two readings named on
each such axis. Unless the survey passed, every table's title, and the order's, has a caution.

**The report's other lines.** Each of these is given exactly when it's due, with the right place and
amount: the tightest point, what holds the rails off center, the move for `sill_gap`, a missed
`sill_gap`, both kinds of warning about the shims, brackets in conflict, special brackets, and the
advice to try other sizes. That advice doesn't promise that some size will pass.

### Only tested

- Tests check that a valid job file is accepted, that each field is read into the right place, and
  that `max_spread` is 300 if it's left out. The rules for a valid job are checked on every run.
- They check that each of the report's sections and lines is printed once, in order, and that its
  columns line up. Reports for 3,000 random shafts, many with `depths`, `sill_gap` or lost readings,
  are compared with a search of every position.
- They check the order of the special brackets, the "By wire" lines and the later "too small" lines,
  that none comes twice, and which two readings each later "too small" line pairs.
- They check which of several equal readings is named, and that a report with no rail position is
  the same with `sill_gap` as without.
- They check the rest of the wording, such as what follows the verdict, the message and line number
  for a refused file, and the exit code for a wrong command line.
- They check that the program doesn't crash, which would end it with neither a report nor code 0.
  Lengths are checked for overflow at run time, and a script tries the largest, and a shaft of
  50,000 floors.

## Finding your way in the code

src/main.stet reads the files with `jobs.parse` and `sheets.parse`, and passes them to
`analysis.analyze`. That has `fitting.fit` choose the position, and finds all that the report will
say, which `report.render` then puts into words.

The claims are stated in the terms of rules.stet and the files named `*_rules.stet`, which are kept
apart from the code that they check. So is the slow search in model.tests. The tests of the whole
command are in src/main.tests and src/end_to_end/. To check a change, run `stet prove --thorough`
and then `stet test --thorough --scripts`.

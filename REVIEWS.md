# Reviews

## 2027-01-06, of 0c9e712

**No bug found.** The gaps below are as README.md and NOTES.md describe them, but each could hurt a
user, so they're for the owner to decide.

### What I tried
- 20,000 random shafts against my own search of every position, comparing the exit code and every
  line under the sections' titles. They had 1 to 4 wires, 1 to 20 sizes, `sill_gap` or none, far
  origins, many ties, shuffled rows, columns and fields, and lost cells and walls. All agreed, as
  did the 24 given cases and README.md's examples.
- Odd text: exponents, huge and too fine numbers, decimal commas, nulls, repeated fields, names such
  as `floor`, `missing`, `A left` and `地下2`, byte-order marks, line endings and UTF-16. Each was
  read rightly or refused with code 2.
- Files that were empty, doubled, swapped, cut short, linked or piped, a report piped back in, and a
  full disk. Only the cut in gap 3 went unnoticed.
- 200,000 floors with 20 sizes and `sill_gap` took 5 s and 0.9 GB, and 50,000 wires took 0.5 s.

### For the owner to decide
The worst come first. Each starts from the files in example/.

1. **A survey can pass with a front gap far over `sill_gap`, and not show it.** Set `sill_gap` to
   45, and floor 2's `A front` to 254 and `A back` to 1684. It passes with a gap of 188.0 there, but
   no front figure in the report is over 38.0, so it looks as if `sill_gap` was met. The table shows
   only the nearer wire, and the car can't move, so no line gives the widest gap. Should a missed
   `sill_gap` always get a line, with its floor? I'd say yes. This is NOTES.md's open question.
2. **A survey can pass with a bracket that another wire shows can't fit.** Add a wire C at x = 0,
   y = 689.5, on the rails' center line, with left readings 150, 148, 130, 151 and 156. It passes,
   with a 100 mm bracket and 14.0 of shims at floor 2, where C leaves 99.0 for both. With A at
   y = 600, and its front and back readings changed to match, there's no warning about it either.
   Should a wire that's nearer the brackets and disagrees get one?
3. **Some wrong readings pass with no warning.** Should a column that's all one number, or two wires
   that disagree about one wall, get one?
   - 9999 in every back cell passes. With `sill_gap` at 45 the rail position looks ordinary too, at
     y = 691.0, and only the move of 4150.5 and the back clearances give it away.
   - 1767 mistyped for a failing 1677, as floor 2's `B back`, gives the example's own PASS report.
   - Add 300 to the back readings, set `sill_gap` to 45, put `B front` last, and cut the file so
     that its final 96 is 9. It passes with the rails at y = 771.0, and not 691.0.
4. **A special bracket can look impossible when one would do.** Set `depths` to [80, 100, 120],
   `gaps.left` to 50, and floor 2's `A left` to 35. The report says that the bracket "has -11.5 mm
   to fill", which suggests cutting the wall back. Yet adding a size of 10 passes, 23.5 further
   right, with just that one special bracket. Should a position whose specials can be made win the
   tie?
5. **Walls are blamed where another size of bracket would pass.** With `depths` of [70, 130], four
   floors are too tight on the right, and no special bracket is named. Adding 100 passes. The only
   hint is the line saying that the sizes hold the rails off center. Should specials be named here?
6. **One bulge can hide another.** Set `B back` to 1660 at floor 2 and 1675 at floor 1. All ten
   front readings are named, but floor 1's back shows 3.0 to spare. Once floor 2 is mended, the
   survey fails again, by 9.0 at floor 1. Should the report name every reading that's too close to
   the opposite wall?

## 2027-01-06, of 3adc4d6

**No bug found.** This review looked where the one above didn't, chiefly at what happens when a user
acts on a report and runs it again.

### What I tried
- 4,000 random shafts, each run again mirrored, with a wire rehung and with a reading lost. Where it
  applied, I also loosened the limits, or gave `depth` as a list of one. The verdicts were all
  consistent. Seven mirrored shafts that were too narrow differed by one special bracket, from the
  odd tenth at the center.
- Acting on those reports. Adding the named specials as sizes gave a position all 1,195 times, and a
  pass unless the shaft was too small. Cutting walls back by the named shortfalls passed 313 of 328
  times. The other 15 had `depths`, and a cut also changes what a bracket has to fill.
- The command line: too few or many files, `-`, `--`, a folder, a name that isn't UTF-8, and closed
  or read-only output. Also invisible and right-to-left characters, other scripts' digits, thousands
  marks, `#N/A`, and JSON of the wrong shape. Each was read rightly or refused with code 2. There's
  no limit on a file's size, so an endless one is read until the program is killed.
- 100,000 floors that were all missing, all too tight or all in need of specials, 500 floors with
  500 wires, and a million blank rows. The slowest took 1.1 s.

### For the owner to decide
These keep to README.md and NOTES.md, but could hurt a user. The worst come first, numbered on from
the list above. Each starts from the files in example/.

7. **A twisted floor can pass with no warning about its clearance.** Add 300 to the back readings,
   and then set floor 2's `B front` to 130 and `B back` to 1970.5. Both walls now show a turn of one
   degree. It passes with 195.5 on the left there, measured in front of the car. If that floor's
   corners are square, the car's back corner has about 168, and needs 180. Should a wall that's
   measured at only one end get a warning, as shims do?
8. **A wrong sign on a wire hides a tight floor.** Add a wire C at x = 700, y = 700, with left
   readings 850, 848, 790, 851 and 856. Floor 2 fails by 34.0. With x = -700 it passes, though A and
   C put the left wall about 1400 apart at every floor. This is another reason to say yes to gap 3.
9. **Special brackets are listed with no caution, when their figures can't be relied on.** Set
   `depths` to [80, 100, 120], and floor 2's `A left` to 55. The report begins with ten specials,
   and only then says that the shaft is 59.0 too small. Cut that one bulge back, to 114, and it
   passes with no special at all. Nor does the list warn that its wires are 689.5 from the brackets,
   as the shims table does. Should it say both?
10. **A wall is called too tight where no cutting can help.** Set `gaps.left` to 215 and
    `gaps.right` to 100. The left is short by 3.0 to 14.0. Cut it back by just that, so every
    `A left` is 159, and each floor is short by 3.0. At 162, each still is. The standoff, rail,
    bracket and thickest shims come to 212, so no shaft could pass. The only hint is the line about
    being held off center. Should the report say that the bracket is too shallow for the gap?
11. **One special bracket can turn into an order for eight.** Set `depths` to [93]. One special is
    named, with 119.5 to fill. Add a size of 107 for it, as README.md says to, and the order has
    eight of those, since the deepest size that fits always wins. Should a job be able to mark a
    size as special, to be used only where no other fits?

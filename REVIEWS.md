# Reviews

## 2027-01-06, of 0c9e712

**No bug found.** The gaps below are as README.md and NOTES.md describe them, but each could hurt a
user, so they're for the owner to decide.

### What I tried
- 20,000 random shafts against my own search of every position, comparing the exit code and every
  line under the sections' titles. They had 1 to 4 wires, 1 to 20 sizes, `sill_gap` or none, far
  origins, many ties, shuffled rows, columns and fields, and lost cells and walls. All agreed, as
  did the 24 given cases and README.md's examples.
- Odd text: exponents, huge and too fine numbers, decimal commas, nulls, repeated fields, names such
  as `floor`, `missing`, `A left` and `地下2`, byte-order marks, line endings and UTF-16. Each was
  read rightly or refused with code 2.
- Files that were empty, doubled, swapped, cut short, linked or piped, a report piped back in, and a
  full disk. Only the cut in gap 3 went unnoticed.
- 200,000 floors with 20 sizes and `sill_gap` took 5 s and 0.9 GB, and 50,000 wires took 0.5 s.

### For the owner to decide
The worst come first. Each starts from the files in example/.

1. **A survey can pass with a front gap far over `sill_gap`, and not show it.** Set `sill_gap` to
   45, and floor 2's `A front` to 254 and `A back` to 1684. It passes with a gap of 188.0 there, but
   no front figure in the report is over 38.0, so it looks as if `sill_gap` was met. The table shows
   only the nearer wire, and the car can't move, so no line gives the widest gap. Should a missed
   `sill_gap` always get a line, with its floor? I'd say yes. This is NOTES.md's open question.
2. **A survey can pass with a bracket that another wire shows can't fit.** Add a wire C at x = 0,
   y = 689.5, on the rails' center line, with left readings 150, 148, 130, 151 and 156. It passes,
   with a 100 mm bracket and 14.0 of shims at floor 2, where C leaves 99.0 for both. With A at
   y = 600, and its front and back readings changed to match, there's no warning about it either.
   Should a wire that's nearer the brackets and disagrees get one?
3. **Some wrong readings pass with no warning.** Should a column that's all one number, or two wires
   that disagree about one wall, get one?
   - 9999 in every back cell passes. With `sill_gap` at 45 the rail position looks ordinary too, at
     y = 691.0, and only the move of 4150.5 and the back clearances give it away.
   - 1767 mistyped for a failing 1677, as floor 2's `B back`, gives the example's own PASS report.
   - Add 300 to the back readings, set `sill_gap` to 45, put `B front` last, and cut the file so
     that its final 96 is 9. It passes with the rails at y = 771.0, and not 691.0.
4. **A special bracket can look impossible when one would do.** Set `depths` to [80, 100, 120],
   `gaps.left` to 50, and floor 2's `A left` to 35. The report says that the bracket "has -11.5 mm
   to fill", which suggests cutting the wall back. Yet adding a size of 10 passes, 23.5 further
   right, with just that one special bracket. Should a position whose specials can be made win the
   tie?
5. **Walls are blamed where another size of bracket would pass.** With `depths` of [70, 130], four
   floors are too tight on the right, and no special bracket is named. Adding 100 passes. The only
   hint is the line saying that the sizes hold the rails off center. Should specials be named here?
6. **One bulge can hide another.** Set `B back` to 1660 at floor 2 and 1675 at floor 1. All ten
   front readings are named, but floor 1's back shows 3.0 to spare. Once floor 2 is mended, the
   survey fails again, by 9.0 at floor 1. Should the report name every reading that's too close to
   the opposite wall?

// Looks for a stray reading, such as a typing slip or a 9999 for "not measured". No file can show
// which reading is the wrong one, so the rule is on how far apart those of one column may be.
//
// This reads the file's cells, and not the sheet, because its message goes by the file's order: it
// names the leftmost column, and the first of equal readings. A sheet has no order of columns.
import ./lengths { Length, Mm }
import ./sheet_rules { is_row_of, reading_at }
import ./spread_rules { no_strays_in_column, no_strays_in_file }

// The greatest and the least readings of a column are further apart than the limit.
pub data TooWide { heading: Text, least: Entry, greatest: Entry, limit: Length }

pub data Entry { floor: Text, distance: Mm }

TooWide is Shown {
  fn text(self) -> Text {
    least = "{@least.distance} at floor {@least.floor}"
    greatest = "{@greatest.distance} at floor {@greatest.floor}"
    "{@heading} is {least} and {greatest}, which differ by more than the max_spread of {@limit} mm"
  }
}

// Takes the rows of a well-formed readings file, and returns the leftmost column that's too wide.
pub fn find(rows: [List<Text>], limit: Length) -> TooWide? {
  proved require rows.size > 0 and every cells in rows { cells.size == rows[0].size }
  claim (result is none) == no_strays_in_file(rows, limit)
  claim if result is some(found) {
    found.limit == limit and any column in 1..rows[0].size { is_to_blame(found, rows, column) }
  }

  for column in 1..rows[0].size {
    invariant every done in 1..column { no_strays_in_column(rows, done, limit) }

    (least, greatest) = extremes(rows, column) else continue
    if greatest.distance - least.distance > limit {
      return TooWide { heading: rows[0][column], least, greatest, limit }
    }
  }

  none
}

// Returns a column's least and greatest readings, or none if its cells are all empty.
fn extremes(rows: [List<Text>], column: Int) -> (Entry, Entry)? {
  proved require rows.size > 0 and column > 0 and every cells in rows { column < cells.size }
  claim match result {
    some((least, greatest)) => are_extremes(least, greatest, rows, column)
    none => every row in 1..rows.size { reading_at(rows, row, column) is none }
  }

  entries = rows[1..].filter_map(cells => entry(cells, column))
  (try entries.min_by(entry => entry.distance), try entries.max_by(entry => entry.distance))
}

// Returns none for an empty cell.
fn entry(cells: [Text], column: Int) -> Entry? {
  Entry { floor: cells[0], distance: try Mm.read(cells[column]) }
}

spec fn is_to_blame(found: TooWide, rows: [List<Text>], column: Int) -> Bool {
  rows.get(0)?.get(column) == found.heading
    and are_extremes(found.least, found.greatest, rows, column)
    and found.greatest.distance - found.least.distance > found.limit
    and every earlier in 1..column { no_strays_in_column(rows, earlier, found.limit) }
}

spec fn are_extremes(least: Entry, greatest: Entry, rows: [List<Text>], column: Int) -> Bool {
  is_written(least, rows, column)
    and is_written(greatest, rows, column)
    and every row in 1..rows.size {
      if reading_at(rows, row, column) is some(distance) {
        least.distance <= distance <= greatest.distance
      }
    }
}

spec fn is_written(entry: Entry, rows: [List<Text>], column: Int) -> Bool {
  any row in 1..rows.size {
    is_row_of(entry.floor, rows[row]) and reading_at(rows, row, column) == entry.distance
  }
}

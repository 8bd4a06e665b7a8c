// Looks for a stray reading, such as a typing slip or a 9999 for "not measured". No file can show
// which reading is the wrong one, so the rule is on how far apart those of one column may be.
import ./lengths { Length, Mm }

// The greatest and the least readings of a column are further apart than the limit.
pub data TooWide { heading: Text, least: Entry, greatest: Entry, limit: Length }

pub data Entry { floor: Text, distance: Mm }

TooWide is Shown {
  fn text(self) -> Text {
    least = "{@least.distance} at floor {@least.floor}"
    greatest = "{@greatest.distance} at floor {@greatest.floor}"
    "{@heading} is {least} and {greatest}, which differ by more than the max_spread of {@limit} mm"
  }
}

// Takes the rows of a well-formed readings file, and fails at the leftmost column that's too wide.
pub fn check(rows: [List<Text>], limit: Length) fails TooWide {
  for column in 1..rows[0].size {
    entries = rows[1..].filter_map(cells => entry(cells, column))
    least = entries.min_by(entry => entry.distance) else continue
    greatest = entries.max_by(entry => entry.distance) else continue
    if greatest.distance - least.distance > limit {
      fail TooWide { heading: rows[0][column], least, greatest, limit }
    }
  }
}

// Returns none for an empty cell.
fn entry(cells: [Text], column: Int) -> Entry? {
  Entry { floor: cells[0], distance: try Mm.read(cells[column]) }
}

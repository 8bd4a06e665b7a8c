import random
import ./jobs { Job }
import ./samples
import ./sheets { refusal }

fn limited_to(max_spread: Length) -> Job { Job { ..samples.job(), max_spread } }

test "the leftmost column is named, with the first of its equal readings" {
  expect refusal(
    limited_to(300),
    "floor,B back,A left\n4,,1\n3,900,5000\n2,500,1\n1,900,1\nG,500,1\n",
  )
    == "B back is 500.0 at floor 2 and 900.0 at floor 3, which differ by more than the max_spread of 300.0 mm"
}

test "a limit of 0 accepts only equal readings, however they're written" {
  expect refusal(limited_to(0), "floor,A left,A back,B back\nG,150,,\n1,150.0,1700,\n")
    == "accepted"
  expect refusal(limited_to(0), "floor,A left\n") == "accepted"
  expect refusal(limited_to(0), "floor,A left\nG,150\n1,150.1\n")
    .starts_with("A left is 150.0 at floor G and")
}

test "any other fault in the file is reported first" {
  expect refusal(limited_to(300), "floor,A left\nG,150\n1,9999\n5,150\n")
    == `line 4: the job has no floor "5"`
}

// Tries every pair of readings, each in whole millimeters. A later pair wins only if it's wider.
fn expected_refusal(headings: [Text], rows: [(Text, List<Int?>)], limit: Int) -> Text {
  for column, heading in headings {
    var widest = limit, pair = ""
    for (low_floor, low_cells) in rows {
      for (high_floor, high_cells) in rows {
        (some(low), some(high)) = (low_cells[column], high_cells[column]) else continue
        if high - low > widest {
          widest = high - low
          pair = "{low}.0 at floor {low_floor} and {high}.0 at floor {high_floor}"
        }
      }
    }

    if widest > limit {
      return "{heading} is {pair}, which differ by more than the max_spread of {limit}.0 mm"
    }
  }

  expected_disagreement(headings, rows, limit) else "accepted"
}

// The example's wires hang level with each other, and both read the front and the back wall.
fn expected_disagreement(headings: [Text], rows: [(Text, List<Int?>)], limit: Int) -> Text? {
  for floor in samples.job().floors {
    (_, cells) = rows.first_where(row => row.0 == floor) else continue
    for side in ["front", "back"] {
      (some(a), some(b)) = (headings.find("A {side}"), headings.find("B {side}")) else continue
      (some(from_a), some(from_b)) = (cells[a], cells[b]) else continue
      apart = (from_a - from_b).abs()
      if apart > limit {
        fact = "A {side} and B {side} put the wall {apart}.0 apart at floor {floor}"
        return "{fact}, which is more than the max_spread of {limit}.0 mm"
      }
    }
  }

  none
}

// Rows and columns are shuffled or lost, and the readings are so close that many are equal.
test "a refusal agrees with a search of every pair of readings" {
  var rng = random.new(1), accepted = 0
  var headings: List<Text> = ["A left", "A front", "A back", "B right", "B front", "B back"]
  var floors: List<Text> = ["G", "1", "2", "3", "4"]
  for _ in 0..1000 {
    rng.shuffle(edit headings)
    rng.shuffle(edit floors)
    kept = headings.first_items(rng.below(7))
    var text = "floor" + kept.map(heading => ",{heading}").join("")
    var rows = List<(Text, List<Int?>)>()
    for floor in floors.first_items(rng.below(6)) {
      var cells = List<Int?>()
      text += "\n{floor}"
      for column in 0..kept.size {
        cell: Int? = if rng.below(4) == 0 { none } else { 100 * (column + 1) + rng.below(5) }
        text += if cell is some(distance) { ",{distance}" } else { "," }
        cells.push(cell)
      }

      rows.push((floor, cells))
    }

    limit = rng.below(5)
    expected = expected_refusal(kept, rows, limit)
    expect refusal(limited_to(Length(Mm(limit))), text) == expected
    if expected == "accepted" { accepted += 1 }
  }

  expect 250 <= accepted <= 750
}

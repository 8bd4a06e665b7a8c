import ./samples { spot }

fn sheet_of(text: Str) -> Sheet { parse(samples.job(), text) }

// Returns the message with which a readings file is refused.
pub fn refusal(job: Job, text: Str) -> Text {
  _ = parse(job, text) catch e { return "{e}" }
  "accepted"
}

test "the example is read" {
  sheet = parse(samples.job(), samples.readings_text)
  expect sheet.size == 30
  expect sheet[spot("1", "A", :left)] == 148
  expect sheet[spot("2", "B", :back)] == 1696.5
}

test "rows and columns may come in any order, as a spreadsheet saves them" {
  sheet = sheet_of("\u{feff}floor, B right ,A left\r\n 2 ,\"151\", 152.50\r\n\r\n,,\r\nG,153,154")
  expect sheet.size == 4
  expect sheet[spot("2", "B", :right)] == 151 and sheet[spot("2", "A", :left)] == 152.5
  expect sheet[spot("G", "B", :right)] == 153 and sheet[spot("G", "A", :left)] == 154
}

// A row of 1 to 10 blank cells, and where to put it in the example.
data BlankRow { at: u8, cells: u8, is_spaced: Bool }

test "blank rows change nothing but the line that a refusal names" (blanks: List<BlankRow>) {
  var lines = samples.readings_text.lines().map(line => "{line}")
  for blank in blanks {
    cell = if blank.is_spaced { " " } else { "" }
    lines.insert(blank.at % (lines.size + 1), cell + ",{cell}".repeat(blank.cells % 10))
  }

  text = lines.join("\n")
  expect sheet_of(text) == sheet_of(samples.readings_text)

  start = each("floor,", "G,", "4,")
  index = lines.find_where(line => line.starts_with(start)) else panic("the example has this row")
  expect refusal(samples.job(), text.replace(lines[index], "?{lines[index]}"))
    .starts_with("line {index + 1}: ")
}

test "an empty cell isn't a reading" {
  expect sheet_of("floor,A left,B right\nG,,150\n1, ,\n").keys() == [spot("G", "B", :right)]
}

test "a cell that isn't a distance is refused, and never rounded" {
  cell = each("0", "-5", "n/a", "NaN", "15O", "150 mm", "149.96", "1000000.1", "1e300")
  expect sheet_of("floor,A left\nG,150\n1,{cell}\n") fails Error {
    line: 3,
    problem: :bad_distance("A left", _),
  }
}

test "a floor is refused if it's unknown or has two rows" {
  expect refusal(samples.job(), "floor,A left\n5,150\n") == `line 2: the job has no floor "5"`
  expect refusal(samples.job(), "floor,A left\n,150\n") == `line 2: the job has no floor ""`
  expect refusal(samples.job(), "floor,A left\nG,90\n\nG,150\n")
    == "line 4: floor G already has a row"
}

test "a column is refused if it's unknown or repeated" {
  expect refusal(samples.job(), "floor,A right\n")
    == `line 1: the job has no column "A right", only A left, A front, A back, B right, B front, B back`
  expect sheet_of("floor,A left, A left\n") fails Error {
    line: 1,
    problem: :not_csv(:duplicate_column),
  }

  expect sheet_of(each("", "G,150\n", "A left,floor\n")) fails Error {
    problem: :no_floor_column,
    ..,
  }
}

test "a row with too few or too many cells is refused, since its readings may have shifted" {
  expect sheet_of("floor,A left,B right\n{each("G,150", "G,150,5,150")}\n") fails Error {
    line: 2,
    problem: :not_csv(:wrong_cell_count),
  }
}

test "a refusal counts blank lines, and the lines inside a quoted cell" {
  expect refusal(samples.job(), "\n\nG,150\n")
    == `line 3: the first column has to be headed "floor"`
  expect refusal(samples.job(), "floor,A left\n\nG,\"150\n\"\n5,150\n")
    == `line 5: the job has no floor "5"`
  expect sheet_of("floor,A left\nG,150\n\n1,\"150\n") fails Error {
    line: 4,
    problem: :not_csv(:unclosed_quote),
  }
}

test "a wire whose name ends in a side keeps its own columns" {
  job = jobs.parse(samples.job_text.replace(`"B"`, `"A front"`))
  sheet = parse(job, "floor,A front back,A front,A front front\nG,1,2,3\n")
  expect sheet.map((at, distance) => "{at.wire.name}: {at.side.name} {distance}")
    == ["A front: back 1.0", "A: front 2.0", "A front: front 3.0"]
}

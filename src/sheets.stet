// The readings file: a CSV with a row for each floor, and a column for each wire and wall.
//
// What's absent is left for `surveys.collate` to find. What's there but can't be understood is
// refused, since skipping it could drop the one reading that's too tight.
import csv
import unicode
import ./disagreements { Disagreement }
import ./jobs { Job, Name, Side, Wire }
import ./lengths { PositiveLength }
import ./sheet_rules {
  are_trimmed, heading_of, is_blank_row, is_good_cell, is_good_header, is_good_row, is_heading_of,
  is_row_of, is_sheet_of, is_well_formed, says,
}
import ./spread_rules {
  no_strays_in_file, no_strays_in_sheet, wires_agree_in_file, wires_agree_in_sheet,
}
import ./spreads
import ./surveys { Sheet, Spot }

pub data Error { line: Int, problem: Problem }

pub type Problem =
  | not_csv(csv.ErrorKind)
  | no_floor_column
  | unknown_column(heading: Text, known: List<Text>)
  | unknown_floor(Text)
  | repeated_floor(Text)
  | bad_distance(heading: Text, cell: Text)

Error is Shown {
  fn text(self) -> Text { "line {@line}: {@problem.message()}" }
}

data Column { wire: Wire, side: Side }

// A problem in a row, counted from 0 for the headings. Blank rows aren't counted.
data Flaw { row: Int, problem: Problem }

pub fn parse(job: Job, text: Str) -> Sheet fails Error | spreads.TooWide | Disagreement {
  claim if succeeds {
    csv.rows(text, ',') returns rows and is_sheet_of(result, job, filled_rows(rows))
  }

  claim if csv.rows(text, ',') returns rows {
    succeeds
      == (is_well_formed(job, filled_rows(rows))
        and no_strays_in_file(filled_rows(rows), job.max_spread)
        and wires_agree_in_file(job, filled_rows(rows)))
  }

  // The harm: a reading is believed although another floor's, from that wire to that wall, is far
  // from it.
  claim if succeeds { no_strays_in_sheet(result, job.max_spread) }

  // The harm: a wire is believed although another puts that floor's wall somewhere else entirely.
  claim if succeeds { wires_agree_in_sheet(result, job.max_spread) }

  rows = csv.rows(text, ',') catch e { fail Error { line: e.line, problem: :not_csv(e.kind) } }
  filled = filled_rows(rows)
  sheet = read_rows(job, filled) catch flaw {
    fail Error { line: line_of(text, flaw.row), problem: flaw.problem }
  }

  if spreads.find(filled, job.max_spread) is some(too_wide) { fail too_wide }
  proof spread_rules.sheet_adds_no_strays(sheet, job, filled)
  proof spread_rules.wires_agree_in_both_or_neither(sheet, job, filled)
  if disagreements.find(job, sheet) is some(disagreement) { fail disagreement }
  sheet
}

// A row with nothing in it means nothing, wherever it is and however many cells it has. Nor does a
// space of any kind around a cell.
fn filled_rows(rows: [List<Text>]) -> List<List<Text>> {
  claim are_trimmed(result, rows.filter(cells => not is_blank_row(cells)))

  rows.filter(cells => not is_blank(cells)).map(cells => cells.map(cell => "{unicode.trim(cell)}"))
}

fn is_blank(cells: [Text]) -> Bool { cells.all(cell => cell.is_blank()) }

// Blank rows take up lines too, and a quoted cell may take several.
fn line_of(text: Str, row: Int) -> Int {
  var reader = csv.reader(text, ','), index = 0
  while reader.next() catch _ { panic("this text has been read before") } {
    if is_blank(reader.row) { continue }
    if index == row { return reader.line }
    index += 1
  }

  1  // The file has no rows, so it's the headings that are missing.
}

fn read_rows(job: Job, rows: [List<Text>]) -> Sheet fails Flaw {
  claim succeeds == is_well_formed(job, rows)
  claim if succeeds { is_sheet_of(result, job, rows) }

  headings = rows.first() else fail Flaw { row: 0, problem: :no_floor_column }
  columns = read_header(job, headings) catch problem { fail Flaw { row: 0, problem } }

  // A heading can only mean the column that was found for it.
  prove every index, column in columns, wire in job.wires, side: Side {
    if is_heading_of(wire, side, headings[index + 1]) { column == Column { wire, side } }
  } by {
    sheet_rules.headings_differ(job, wire, side, column.wire, column.side)
  }

  floors = Set.of(job.floors)
  var sheet: Sheet = Map(), seen = Set<Text>()
  for row in 1..rows.size {
    invariant every done in 1..row { is_good_row(job, rows, done) }
    invariant every name: Text {
      seen.has(name) == any done in 1..row { is_row_of(name, rows[done]) }
    }

    invariant every spot, _ in sheet { seen.has(spot.floor) }
    invariant every spot, _ in sheet { columns.has(Column { wire: spot.wire, side: spot.side }) }
    invariant every done in 1..row, floor in job.floors {
      if is_row_of(floor, rows[done]) { holds_row(sheet, floor, columns, rows[done]) }
    }

    cells = rows[row]
    if cells.size != headings.size { fail Flaw { row, problem: :not_csv(:wrong_cell_count) } }

    name = cells[0]
    if not floors.has(name) { fail Flaw { row, problem: :unknown_floor(name) } }
    if not seen.add(name) { fail Flaw { row, problem: :repeated_floor(name) } }

    floor = Name.of(name) else panic("the job has a floor with this name")
    add_row(edit sheet, floor, columns, cells) catch problem { fail Flaw { row, problem } }
  }

  sheet
}

// Returns the columns that follow the floor's.
fn read_header(job: Job, row: [Text]) -> List<Column> fails Problem {
  claim succeeds == is_good_header(job, row)
  claim if succeeds {
    result.size == row.size - 1 and result.all_distinct(column => column)
  }

  claim if succeeds {
    every index, column in result {
      job.wires.has(column.wire)
        and column.wire.walls.has(column.side)
        and is_heading_of(column.wire, column.side, row[index + 1])
    }
  }

  if row.is_empty() or row[0] != "floor" { fail Problem.no_floor_column }

  known = known_columns(job)
  var columns = List<Column>(), seen = Set<Text>()
  for index in 1..row.size {
    invariant columns.size == index - 1
    invariant every at, column in columns { known.get(row[at + 1]) == column }
    invariant every name: Text {
      seen.has(name) == any done in 1..index { row[done] == name }
    }

    invariant every done in 1..index, other in 1..done { row[other] != row[done] }

    heading = row[index]
    column = known.get(heading) else fail Problem.unknown_column(heading, known.keys())
    if not seen.add(heading) { fail Problem.not_csv(:duplicate_column) }
    columns.push(column)
  }

  columns
}

fn known_columns(job: Job) -> Map<Text, Column> {
  claim every heading, column in result {
    job.wires.has(column.wire)
      and column.wire.walls.has(column.side)
      and heading == heading_of(column.wire, column.side)
  }

  claim every wire in job.wires, side in wire.walls {
    any heading, _ in result { heading == heading_of(wire, side) }
  }

  columns = all_columns(job)
  prove every wire in job.wires, side in wire.walls { columns.has(Column { wire, side }) }
  known = Map.of(columns, column => (column.heading(), column))
  prove every column in columns {
    any heading, _ in known { heading == heading_of(column.wire, column.side) }
  }

  known
}

fn all_columns(job: Job) -> List<Column> {
  claim every column: Column {
    result.has(column) == (job.wires.has(column.wire) and column.wire.walls.has(column.side))
  }

  job.wires.flat_map(wire => wire.walls.map(side => Column { wire, side }))
}

fn add_row(edit sheet: Sheet, floor: Name, columns: [Column], cells: [Text]) fails Problem {
  proved require cells.size == columns.size + 1 and columns.all_distinct(column => column)
  proved require every spot, _ in sheet { spot.floor != floor }
  claim succeeds == every index in 1..cells.size { is_good_cell(cells[index]) }
  claim if succeeds { holds_row(sheet, floor, columns, cells) }
  claim every spot: Spot {
    if spot.floor != floor or not columns.has(Column { wire: spot.wire, side: spot.side }) {
      sheet.get(spot) == (old sheet).get(spot)
    }
  }

  for index, column in columns {
    // The cells so far are in the sheet, and no later one replaces them, as the columns differ.
    invariant every done in 0..index {
      is_good_cell(cells[done + 1]) and says(cells[done + 1], sheet.get(columns[done].at(floor)))
    }

    invariant every spot: Spot {
      if spot.floor != floor or every done in 0..index { columns[done].at(floor) != spot } {
        sheet.get(spot) == (old sheet).get(spot)
      }
    }

    cell = cells[index + 1]
    if cell.is_empty() { continue }

    sheet[column.at(floor)] =
      read_distance(cell) else fail Problem.bad_distance(column.heading(), cell)
  }
}

spec fn holds_row(sheet: Sheet, floor: Name, columns: [Column], cells: [Text]) -> Bool {
  cells.size == columns.size + 1
    and every index, column in columns { says(cells[index + 1], sheet.get(column.at(floor))) }
}

fn Column.at(self, floor: Name) -> Spot { Spot { floor, wire: @wire, side: @side } }

fn Column.heading(self) -> Text {
  claim result == heading_of(@wire, @side)

  "{@wire.name} {@side.name}"
}

// Zero is refused. It's often written for "not measured", and a wire that touches a wall isn't
// plumb.
fn read_distance(cell: Str) -> PositiveLength? { PositiveLength.of(try lengths.Mm.read(cell)) }

fn Problem.message(self) -> Text {
  match self {
    :not_csv(kind) => "{kind.message()}"
    :no_floor_column => `the first column has to be headed "floor"`
    :unknown_column(heading, known) =>
      "the job has no column \"{heading}\", only {known.join(", ")}"
    :unknown_floor(name) => "the job has no floor \"{name}\""
    :repeated_floor(name) => "floor {name} already has a row"
    :bad_distance(heading, cell) => "{heading} is \"{cell}\", but has to be 0.1 to 1000000 mm in steps of 0.1, or empty if it wasn't measured"
  }
}

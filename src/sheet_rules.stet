// What the rows of a readings file mean, in terms for the claims in sheets.stet. Once the blank
// rows are set aside and the cells are trimmed, row 0 has the headings, and column 0 the floors.
import unicode
import ./jobs { Job, Side, Wire }
import ./lengths { Mm, PositiveLength }
import ./rules { is_at, wall_at }
import ./surveys { Sheet, Spot, is_required }

// Each spot has just what its own cell says, and a spot with no cell has no reading.
pub spec fn is_sheet_of(sheet: Sheet, job: Job, rows: [List<Text>]) -> Bool {
  (every row in 1..rows.size, column in 1..rows[row].size, spot: Spot {
    if is_cell_of(spot, job, rows, row, column) { says(rows[row][column], sheet.get(spot)) }
  })
    and every spot, _ in sheet {
      any row in 1..rows.size, column in 1..rows[row].size {
        is_cell_of(spot, job, rows, row, column)
      }
    }
}

spec fn is_cell_of(spot: Spot, job: Job, rows: [List<Text>], row: Int, column: Int) -> Bool {
  is_required(job, spot)
    and rows.get(row) is some(cells)
    and is_row_of(spot.floor, cells)
    and rows[0].get(column) is some(heading)
    and is_heading_of(spot.wire, spot.side, heading)
}

// An empty cell is no reading, and any other is the number that's written in it.
pub spec fn says(cell: Str, reading: PositiveLength?) -> Bool {
  match reading {
    none => cell.is_empty()
    some(distance) => not cell.is_empty() and Mm.read(cell) == distance
  }
}

pub spec fn is_row_of(floor: Str, cells: [Text]) -> Bool { cells.size > 0 and cells[0] == floor }

pub spec fn is_heading_of(wire: Wire, side: Side, heading: Str) -> Bool {
  heading == heading_of(wire, side)
}

pub spec fn heading_of(wire: Wire, side: Side) -> [u8] {
  wire.name.bytes + match side {
    :left => " left".bytes
    :right => " right".bytes
    :front => " front".bytes
    :back => " back".bytes
  }
}

// The harm: two walls share a heading, so that one's readings are taken for the other's. A wire's
// name may have spaces, and may even end in the name of a side.
pub proof fn headings_differ(job: Job, wire: Wire, side: Side, other: Wire, other_side: Side) {
  require job.wires.has(wire) and job.wires.has(other)
  claim if heading_of(wire, side) == heading_of(other, other_side) {
    wire == other and side == other_side
  }

  (heading, other_heading) = (heading_of(wire, side), heading_of(other, other_side))
  if heading == other_heading {
    // The last letter but one tells the four sides apart.
    prove heading[heading.size - 2] == other_heading[heading.size - 2]
  }
}

// The files that keep to the layout. Every cell that holds anything is some spot's, so none is
// dropped.
pub spec fn is_well_formed(job: Job, rows: [List<Text>]) -> Bool {
  rows.size > 0
    and is_good_header(job, rows[0])
    and every row in 1..rows.size { is_good_row(job, rows, row) }
}

pub spec fn is_good_header(job: Job, headings: [Text]) -> Bool {
  headings.size > 0 and headings[0] == "floor" and every column in 1..headings.size {
    (any wire in job.wires, side in wire.walls { is_heading_of(wire, side, headings[column]) })
      and every earlier in 1..column { headings[earlier] != headings[column] }
  }
}

pub spec fn is_good_row(job: Job, rows: [List<Text>], row: Int) -> Bool {
  rows.get(row) is some(cells)
    and cells.size == rows[0].size
    and (any floor in job.floors {
      is_row_of(floor, cells) and every earlier in 1..row { not is_row_of(floor, rows[earlier]) }
    })
    and every column in 1..cells.size { is_good_cell(cells[column]) }
}

pub spec fn is_good_cell(cell: Str) -> Bool {
  cell.is_empty() or (Mm.read(cell) is some(distance) and 0 < distance <= 1_000_000)
}

// Whether no two readings of one column differ by more than the limit.
pub spec fn columns_agree(rows: [List<Text>], limit: Mm) -> Bool {
  rows.size > 0 and every column in 1..rows[0].size { column_agrees(rows, column, limit) }
}

pub spec fn column_agrees(rows: [List<Text>], column: Int, limit: Mm) -> Bool {
  every row in 1..rows.size, other in 1..rows.size {
    if reading_at(rows, row, column) is some(a) and reading_at(rows, other, column) is some(b) {
      a - b <= limit
    }
  }
}

pub spec fn reading_at(rows: [List<Text>], row: Int, column: Int) -> Mm? {
  cell = try (try rows.get(row)).get(column)
  if cell.is_empty() { none } else { Mm.read(cell) }
}

pub spec fn has_no_strays(sheet: Sheet, limit: Mm) -> Bool {
  every spot, distance in sheet, other, other_distance in sheet {
    if spot.wire == other.wire and spot.side == other.side { distance - other_distance <= limit }
  }
}

// No heading is repeated, so all the readings from one wire to one wall are in one column.
pub proof fn readings_agree(sheet: Sheet, job: Job, rows: [List<Text>]) {
  require is_well_formed(job, rows) and is_sheet_of(sheet, job, rows)
  require columns_agree(rows, job.max_spread)
  claim has_no_strays(sheet, job.max_spread)

  prove every spot, distance in sheet {
    any row in 1..rows.size, column in 1..rows[0].size {
      is_heading_of(spot.wire, spot.side, rows[0][column])
        and reading_at(rows, row, column) == distance
    }
  }
}

// Whether no two wires put one wall, at one floor, further apart than the limit.
pub spec fn wires_agree(sheet: Sheet, limit: Mm) -> Bool {
  every spot, distance in sheet, other, other_distance in sheet {
    if is_at(other, spot.floor, spot.side) {
      wall_at(spot, distance) - wall_at(other, other_distance) <= limit
    }
  }
}

// The same, of the cells in each row of a file.
pub spec fn rows_agree(job: Job, rows: [List<Text>]) -> Bool {
  every row in 1..rows.size, column in 1..rows[row].size, spot: Spot {
    every other_column in 1..rows[row].size, other: Spot {
      if is_cell_of(spot, job, rows, row, column)
          and is_cell_of(other, job, rows, row, other_column)
          and spot.side == other.side
          and reading_at(rows, row, column) is some(distance)
          and reading_at(rows, row, other_column) is some(other_distance) {
        wall_at(spot, distance) - wall_at(other, other_distance) <= job.max_spread
      }
    }
  }
}

// No floor has two rows, so all of a floor's readings are in one.
pub proof fn rows_agree_as_wires_do(sheet: Sheet, job: Job, rows: [List<Text>]) {
  require is_well_formed(job, rows) and is_sheet_of(sheet, job, rows)
  claim rows_agree(job, rows) == wires_agree(sheet, job.max_spread)

  prove every spot, distance in sheet {
    any row in 1..rows.size, column in 1..rows[row].size {
      is_cell_of(spot, job, rows, row, column) and reading_at(rows, row, column) == distance
    }
  }

  prove every row in 1..rows.size, other in 1..rows.size, floor in job.floors {
    if is_row_of(floor, rows[row]) and is_row_of(floor, rows[other]) { row == other }
  }
}

pub spec fn are_trimmed(rows: [List<Text>], written: [List<Text>]) -> Bool {
  rows.size == written.size and every row, cells in written {
    rows[row].size == cells.size
      and every column, cell in cells { rows[row][column] == unicode.trim(cell) }
  }
}

pub spec fn is_blank_row(cells: [Text]) -> Bool {
  every cell in cells { cell.is_blank() }
}

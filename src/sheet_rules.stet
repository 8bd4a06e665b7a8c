// What the rows of a readings file mean, in terms for the claims in sheets.stet. Once the blank
// rows are set aside and the cells are trimmed, row 0 has the headings, and column 0 the floors.
import unicode
import ./jobs { Job, Side, Wire }
import ./lengths { Mm, PositiveLength }
import ./surveys { Sheet, Spot, is_required }

// Each spot has just what its own cell says, and a spot with no cell has no reading.
pub spec fn is_sheet_of(sheet: Sheet, job: Job, rows: [List<Text>]) -> Bool {
  (every row in 1..rows.size, column in 1..rows[row].size, spot: Spot {
    if is_cell_of(spot, job, rows, row, column) { says(rows[row][column], sheet.get(spot)) }
  })
    and every spot, _ in sheet {
      any row in 1..rows.size, column in 1..rows[row].size {
        is_cell_of(spot, job, rows, row, column)
      }
    }
}

pub spec fn is_cell_of(spot: Spot, job: Job, rows: [List<Text>], row: Int, column: Int) -> Bool {
  is_required(job, spot)
    and rows.get(row) is some(cells)
    and is_row_of(spot.floor, cells)
    and rows[0].get(column) is some(heading)
    and is_heading_of(spot.wire, spot.side, heading)
}

// An empty cell is no reading, and any other is the number that's written in it.
pub spec fn says(cell: Str, reading: PositiveLength?) -> Bool {
  match reading {
    none => cell.is_empty()
    some(distance) => not cell.is_empty() and Mm.read(cell) == distance
  }
}

pub spec fn is_row_of(floor: Str, cells: [Text]) -> Bool { cells.size > 0 and cells[0] == floor }

pub spec fn is_heading_of(wire: Wire, side: Side, heading: Str) -> Bool {
  heading == heading_of(wire, side)
}

pub spec fn heading_of(wire: Wire, side: Side) -> [u8] {
  wire.name.bytes + match side {
    :left => " left".bytes
    :right => " right".bytes
    :front => " front".bytes
    :back => " back".bytes
  }
}

// The harm: two walls share a heading, so that one's readings are taken for the other's. A wire's
// name may have spaces, and may even end in the name of a side.
pub proof fn headings_differ(job: Job, wire: Wire, side: Side, other: Wire, other_side: Side) {
  require job.wires.has(wire) and job.wires.has(other)
  claim if heading_of(wire, side) == heading_of(other, other_side) {
    wire == other and side == other_side
  }

  (heading, other_heading) = (heading_of(wire, side), heading_of(other, other_side))
  if heading == other_heading {
    // The last letter but one tells the four sides apart.
    prove heading[heading.size - 2] == other_heading[heading.size - 2]
  }
}

// The files that keep to the layout. Every cell that holds anything is some spot's, so none is
// dropped.
pub spec fn is_well_formed(job: Job, rows: [List<Text>]) -> Bool {
  rows.size > 0
    and is_good_header(job, rows[0])
    and every row in 1..rows.size { is_good_row(job, rows, row) }
}

pub spec fn is_good_header(job: Job, headings: [Text]) -> Bool {
  headings.size > 0 and headings[0] == "floor" and every column in 1..headings.size {
    (any wire in job.wires, side in wire.walls { is_heading_of(wire, side, headings[column]) })
      and every earlier in 1..column { headings[earlier] != headings[column] }
  }
}

pub spec fn is_good_row(job: Job, rows: [List<Text>], row: Int) -> Bool {
  rows.get(row) is some(cells)
    and cells.size == rows[0].size
    and (any floor in job.floors {
      is_row_of(floor, cells) and every earlier in 1..row { not is_row_of(floor, rows[earlier]) }
    })
    and every column in 1..cells.size { is_good_cell(cells[column]) }
}

pub spec fn is_good_cell(cell: Str) -> Bool {
  cell.is_empty() or (Mm.read(cell) is some(distance) and 0 < distance <= 1_000_000)
}

pub spec fn reading_at(rows: [List<Text>], row: Int, column: Int) -> Mm? {
  cell = try (try rows.get(row)).get(column)
  if cell.is_empty() { none } else { Mm.read(cell) }
}

pub spec fn are_trimmed(rows: [List<Text>], written: [List<Text>]) -> Bool {
  rows.size == written.size and every row, cells in written {
    rows[row].size == cells.size
      and every column, cell in cells { rows[row][column] == unicode.trim(cell) }
  }
}

pub spec fn is_blank_row(cells: [Text]) -> Bool {
  every cell in cells { cell.is_blank() }
}

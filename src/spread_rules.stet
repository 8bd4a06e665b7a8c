// The two rules that a job's `max_spread` sets, in terms for claims.
//
// - No strays: one wire's readings of one wall are close at every floor. See spreads.stet.
// - Wires agree: all wires put one floor's wall in about the same place. See disagreements.stet.
//
// Each is stated of the file's cells, to say which files are refused, and of the sheet, to say what
// the rest of the program is given. A lemma ties each pair together.
import ./jobs { Job }
import ./lengths { Mm }
import ./rules { is_at, wall_at }
import ./sheet_rules {
  is_cell_of, is_heading_of, is_row_of, is_sheet_of, is_well_formed, reading_at,
}
import ./surveys { Sheet, Spot }

// Whether no two readings of one column differ by more than the limit.
pub spec fn no_strays_in_file(rows: [List<Text>], limit: Mm) -> Bool {
  rows.size > 0 and every column in 1..rows[0].size { no_strays_in_column(rows, column, limit) }
}

pub spec fn no_strays_in_column(rows: [List<Text>], column: Int, limit: Mm) -> Bool {
  every row in 1..rows.size, other in 1..rows.size {
    if reading_at(rows, row, column) is some(a) and reading_at(rows, other, column) is some(b) {
      a - b <= limit
    }
  }
}

// The same, of all the readings from one wire to one wall.
pub spec fn no_strays_in_sheet(sheet: Sheet, limit: Mm) -> Bool {
  every spot, distance in sheet, other, other_distance in sheet {
    if spot.wire == other.wire and spot.side == other.side { distance - other_distance <= limit }
  }
}

// No heading is repeated, so all the readings from one wire to one wall are in one column.
pub proof fn sheet_adds_no_strays(sheet: Sheet, job: Job, rows: [List<Text>]) {
  require is_well_formed(job, rows) and is_sheet_of(sheet, job, rows)
  require no_strays_in_file(rows, job.max_spread)
  claim no_strays_in_sheet(sheet, job.max_spread)

  prove every spot, distance in sheet {
    any row in 1..rows.size, column in 1..rows[0].size {
      is_heading_of(spot.wire, spot.side, rows[0][column])
        and reading_at(rows, row, column) == distance
    }
  }
}

// Whether no two wires put one wall, at one floor, further apart than the limit.
pub spec fn wires_agree_in_sheet(sheet: Sheet, limit: Mm) -> Bool {
  every spot, distance in sheet, other, other_distance in sheet {
    if is_at(other, spot.floor, spot.side) {
      wall_at(spot, distance) - wall_at(other, other_distance) <= limit
    }
  }
}

// The same, of the cells in each row of a file.
pub spec fn wires_agree_in_file(job: Job, rows: [List<Text>]) -> Bool {
  every row in 1..rows.size, column in 1..rows[row].size, spot: Spot {
    every other_column in 1..rows[row].size, other: Spot {
      if is_cell_of(spot, job, rows, row, column)
          and is_cell_of(other, job, rows, row, other_column)
          and spot.side == other.side
          and reading_at(rows, row, column) is some(distance)
          and reading_at(rows, row, other_column) is some(other_distance) {
        wall_at(spot, distance) - wall_at(other, other_distance) <= job.max_spread
      }
    }
  }
}

// No floor has two rows, so all of a floor's readings are in one.
pub proof fn wires_agree_in_both_or_neither(sheet: Sheet, job: Job, rows: [List<Text>]) {
  require is_well_formed(job, rows) and is_sheet_of(sheet, job, rows)
  claim wires_agree_in_file(job, rows) == wires_agree_in_sheet(sheet, job.max_spread)

  prove every spot, distance in sheet {
    any row in 1..rows.size, column in 1..rows[row].size {
      is_cell_of(spot, job, rows, row, column) and reading_at(rows, row, column) == distance
    }
  }

  prove every row in 1..rows.size, other in 1..rows.size, floor in job.floors {
    if is_row_of(floor, rows[row]) and is_row_of(floor, rows[other]) { row == other }
  }
}

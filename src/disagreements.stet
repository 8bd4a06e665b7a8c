// Looks for two wires that disagree about where a wall is. A slip in a wire's position moves all of
// its readings alike, so it's only another wire that can show it.
//
// Unlike spreads.stet, this uses the sheet. It needs each reading's wire, and its message goes by
// the job's order of floors and wires, whatever the file's.
import ./geometry
import ./jobs { Job, Name, Side }
import ./lengths { Length, Mm }
import ./rules { is_at, wall_at }
import ./spread_rules { wires_agree_in_sheet }
import ./surveys { Reading, Sheet, Spot, is_required }

// Two wires, in the job's order, put one floor's wall further apart than the limit.
pub data Disagreement { first: Spot, second: Spot, amount: Mm, limit: Length }

Disagreement is Shown {
  fn text(self) -> Text {
    wires = "{@first.wire.name} {@first.side.name} and {@second.wire.name} {@second.side.name}"
    fact = "{wires} put the wall {@amount} apart at floor {@first.floor}"
    "{fact}, which is more than the max_spread of {@limit} mm"
  }
}

// Returns the worst at the first floor that has one, and at that floor's first such wall.
pub fn find(job: Job, sheet: Sheet) -> Disagreement? {
  proved require every spot, _ in sheet { is_required(job, spot) }
  claim (result is none) == wires_agree_in_sheet(sheet, job.max_spread)

  for index, floor in job.floors {
    invariant every done in 0..index, side: Side {
      agree_at(sheet, job.floors[done], side, job.max_spread)
    }

    for side in Side.all {
      if worst_at(job, sheet, floor, side) is some(found) { return found }
    }
  }

  none
}

// Of wires that put the wall in the same place, the first is named.
fn worst_at(job: Job, sheet: Sheet, floor: Name, side: Side) -> Disagreement? {
  proved require every spot, _ in sheet { is_required(job, spot) }
  claim (result is none) == agree_at(sheet, floor, side, job.max_spread)

  readings = readings_at(job, sheet, floor, side)
  least = try readings.find_min_by(reading => geometry.wall(reading))
  greatest = try readings.find_max_by(reading => geometry.wall(reading))
  amount = geometry.wall(readings[greatest]) - geometry.wall(readings[least])
  if amount <= job.max_spread { return none }

  (first, second) = (readings[min(least, greatest)], readings[max(least, greatest)])
  prove sheet.get(first.spot) == first.distance and is_at(first.spot, floor, side) by {
    prove readings.has(first)
  }

  prove sheet.get(second.spot) == second.distance and is_at(second.spot, floor, side) by {
    prove readings.has(second)
  }

  Disagreement { first: first.spot, second: second.spot, amount, limit: job.max_spread }
}

fn readings_at(job: Job, sheet: Sheet, floor: Name, side: Side) -> List<Reading> {
  proved require every spot, _ in sheet { is_required(job, spot) }
  claim every reading: Reading {
    result.has(reading)
      == (is_at(reading.spot, floor, side) and sheet.get(reading.spot) == reading.distance)
  }

  job.wires.filter_map(wire => {
    if not wire.walls.has(side) { return none }
    spot = Spot { floor, wire, side }
    distance = try sheet.get(spot)
    Reading { spot, distance }
  })
}

spec fn agree_at(sheet: Sheet, floor: Name, side: Side, limit: Mm) -> Bool {
  every spot, distance in sheet, other, other_distance in sheet {
    if is_at(spot, floor, side) and is_at(other, floor, side) {
      wall_at(spot, distance) - wall_at(other, other_distance) <= limit
    }
  }
}

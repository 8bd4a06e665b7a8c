// Sets what was measured against what the job says had to be.
import ./jobs { Job, Name, Side, Wire }
import ./lengths { PositiveLength }

// One place to measure: from a wire to a wall, at a floor.
pub data Spot { floor: Name, wire: Wire, side: Side }

// The distances that the surveyor wrote down.
pub type Sheet = Map<Spot, PositiveLength>

pub data Reading { spot: Spot, distance: PositiveLength }

// Both lists are in the job's order of floors.
pub data Survey { readings: List<Reading>, missing: List<Spot> }

pub spec fn is_required(job: Job, spot: Spot) -> Bool {
  job.floors.has(spot.floor) and job.wires.has(spot.wire) and spot.wire.walls.has(spot.side)
}

// No valid job lets a wall go unmeasured.
pub proof fn wall_is_required(job: Job, floor: Name, side: Side) {
  require job.floors.has(floor)
  claim any spot: Spot {
    is_required(job, spot) and spot.floor == floor and spot.side == side
  }

  prove any wire in job.wires { is_required(job, Spot { floor, wire, side }) }
}

// This goes by the job and not by the sheet, so it notices a floor or a wall that was left out.
pub fn collate(job: Job, sheet: Sheet) -> Survey {
  claim every spot: Spot {
    result.missing.has(spot) == (is_required(job, spot) and not sheet.has(spot))
  }

  claim every reading: Reading {
    result.readings.has(reading)
      == (is_required(job, reading.spot) and sheet.get(reading.spot) == reading.distance)
  }

  spots = required_spots(job)
  Survey {
    readings: spots.filter_map(spot => Reading { spot, distance: try sheet.get(spot) }),
    missing: spots.filter(spot => not sheet.has(spot)),
  }
}

fn required_spots(job: Job) -> List<Spot> {
  claim every spot: Spot { result.has(spot) == is_required(job, spot) }

  job.floors.flat_map(floor => spots_at(floor, job.wires))
}

fn spots_at(floor: Name, wires: [Wire]) -> List<Spot> {
  claim every spot: Spot {
    result.has(spot)
      == (spot.floor == floor and wires.has(spot.wire) and spot.wire.walls.has(spot.side))
  }

  wires.flat_map(wire => wire.walls.map(side => Spot { floor, wire, side }))
}

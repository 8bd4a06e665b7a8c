// Checks the planned brackets against the other wires that read their walls. A wire that's as near
// the rails' center line as a bracket's own is as good a witness to the wall behind it.
import ./geometry { Position }
import ./jobs { Job, Name, Side }
import ./lengths { Mm }
import ./mounting { Level }
import ./rules { fits, is_bracket, off_line, space_behind }
import ./surveys { Reading, Spot }

// By the reading at this spot, that floor's bracket would need shims that are outside the limits.
pub data Doubt { spot: Spot, shims: Mm }

// Returns them floor by floor, left first, and then in the readings' order.
pub fn find(job: Job, readings: [Reading], levels: [Level], position: Position) -> List<Doubt> {
  claim are_doubts(result, job, readings, levels, position)

  near = witnesses(job, readings, :left, position) + witnesses(job, readings, :right, position)
  prove every reading: Reading {
    near.has(reading) == (readings.has(reading) and is_witness(job, reading.spot, position))
  }

  floors = by_floor(near)
  var found = List<Doubt>()
  for index, level in levels {
    invariant every doubt: Doubt {
      found.has(doubt)
        == any done in 0..index { is_due(doubt, job, readings, levels[done], position) }
    }

    group = floors.get(level.floor) else continue
    prove every reading: Reading {
      group.has(reading) == (near.has(reading) and reading.spot.floor == level.floor)
    }

    found.append(check_level(job, level, group, position))
  }

  found
}

fn witnesses(job: Job, readings: [Reading], side: Side, position: Position) -> List<Reading> {
  require side is :left | :right
  claim every reading: Reading {
    result.has(reading)
      == (readings.has(reading)
        and reading.spot.side == side
        and is_witness(job, reading.spot, position))
  }

  own = job.wire(if side == :left { job.brackets.left_wire } else { job.brackets.right_wire })
  limit = geometry.wire_offset(job, own, position)
  readings.filter(reading => {
    reading.spot.side == side
      and reading.spot.wire.name != own.name
      and geometry.wire_offset(job, reading.spot.wire, position) <= limit
  })
}

fn by_floor(readings: [Reading]) -> Map<Name, List<Reading>> {
  claim every reading in readings {
    result.get(reading.spot.floor) is some(group) and group.has(reading)
  }

  claim every floor, group in result, reading in group {
    readings.has(reading) and reading.spot.floor == floor
  }

  readings.group_by(reading => reading.spot.floor)
}

fn check_level(job: Job, level: Level, group: [Reading], position: Position) -> List<Doubt> {
  claim every doubt: Doubt {
    result.has(doubt) == any witness in group { is_doubt(doubt, job, level, witness, position) }
  }

  group.filter_map(witness => check_bracket(job, level, witness, position))
}

fn check_bracket(job: Job, level: Level, witness: Reading, position: Position) -> Doubt? {
  claim every doubt: Doubt {
    (result == doubt) == is_doubt(doubt, job, level, witness, position)
  }

  listed = try (if witness.spot.side == :left { level.left } else { level.right })
  shims = geometry.shim(job, witness, listed.depth, position)
  if job.shims.min <= shims <= job.shims.max { none } else { Doubt { spot: witness.spot, shims } }
}

// Whether the list has what each witness says against a listed bracket, and nothing else.
pub spec fn are_doubts(
  list: [Doubt],
  job: Job,
  readings: [Reading],
  levels: [Level],
  car: Position,
) -> Bool {
  every doubt: Doubt {
    list.has(doubt) == any level in levels { is_due(doubt, job, readings, level, car) }
  }
}

spec fn is_due(doubt: Doubt, job: Job, readings: [Reading], level: Level, car: Position) -> Bool {
  any reading in readings {
    reading.spot.floor == level.floor
      and is_witness(job, reading.spot, car)
      and is_doubt(doubt, job, level, reading, car)
  }
}

spec fn is_witness(job: Job, spot: Spot, car: Position) -> Bool {
  not is_bracket(job, spot) and any own in job.wires {
    is_bracket(job, Spot { ..spot, wire: own })
      and off_line(job, spot.wire, car) <= off_line(job, own, car)
  }
}

spec fn is_doubt(doubt: Doubt, job: Job, level: Level, witness: Reading, car: Position) -> Bool {
  mount = if witness.spot.side == :left { level.left } else { level.right }
  mount is some(listed)
    and not fits(job, witness, listed.depth, car)
    and doubt.spot == witness.spot
    and doubt.shims == space_behind(job, witness, listed.depth, car)
}

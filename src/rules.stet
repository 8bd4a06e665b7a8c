// The terms that the claims are stated in. They're worked out from the wires, and on purpose share
// nothing with geometry.stet, so that a slip in either one fails a proof.
import ./geometry { Position }
import ./jobs { Job, Name, Side, Wire }
import ./lengths { Length, Mm }
import ./surveys { Reading, Spot }

// What's left of a measured distance after the part of the car beyond the wire, and the gap.
pub spec fn room(job: Job, reading: Reading, car: Position) -> Mm {
  wire = reading.spot.wire
  match reading.spot.side {
    :left => reading.distance - (wire.x - car.x) - job.gaps.left
    :right => reading.distance - (car.x + job.car.width - wire.x) - job.gaps.right
    :front => reading.distance - (wire.y - car.y) - job.gaps.front
    :back => reading.distance - (car.y + job.car.depth - wire.y) - job.gaps.back
  }
}

// Where a distance that's measured at a spot puts the wall: its x, or the front or back wall's y.
pub spec fn wall_at(spot: Spot, distance: Mm) -> Mm {
  from = if spot.side is :left | :right { spot.wire.x } else { spot.wire.y }
  if spot.side is :left | :front { from - distance } else { from + distance }
}

// The distance from the car to the front wall, at a front reading.
pub spec fn front_gap(reading: Reading, car: Position) -> Mm {
  reading.distance - (reading.spot.wire.y - car.y)
}

pub spec fn is_widest_front_gap(gap: Mm, readings: [Reading], car: Position) -> Bool {
  (any reading in readings {
    reading.spot.side == :front and front_gap(reading, car) == gap
  })
    and every reading in readings {
      if reading.spot.side == :front { front_gap(reading, car) <= gap }
    }
}

pub spec fn misses_sill_gap(job: Job, readings: [Reading], car: Position) -> Bool {
  job.sill_gap is some(sill_gap) and any reading in readings {
    reading.spot.side == :front and front_gap(reading, car) > sill_gap
  }
}

pub spec fn left_tip(job: Job, car: Position) -> Mm { car.x - job.rails.standoff }

pub spec fn right_tip(job: Job, car: Position) -> Mm { car.x + job.car.width + job.rails.standoff }

pub spec fn center_line(job: Job, car: Position) -> Mm { car.y + job.rails.from_car_front }

// How far a wire hangs in front of or behind the rails' center line.
pub spec fn off_line(job: Job, wire: Wire, car: Position) -> Mm {
  max(wire.y, center_line(job, car)) - min(wire.y, center_line(job, car))
}

pub spec fn is_at(spot: Spot, floor: Name, side: Side) -> Bool {
  spot.floor == floor and spot.side == side
}

pub spec fn is_bracket(job: Job, spot: Spot) -> Bool {
  (spot.side == :left and spot.wire.name == job.brackets.left_wire)
    or (spot.side == :right and spot.wire.name == job.brackets.right_wire)
}

// The space between the wall and the foot of a bracket of this depth, which shims have to fill.
pub spec fn space_behind(job: Job, bracket: Reading, depth: Mm, car: Position) -> Mm {
  wire = bracket.spot.wire
  reach = job.rails.standoff + job.rails.height + depth
  if bracket.spot.side == :left {
    (car.x - reach) - (wire.x - bracket.distance)
  } else {
    (wire.x + bracket.distance) - (car.x + job.car.width + reach)
  }
}

pub spec fn is_size(job: Job, depth: Length) -> Bool {
  job.brackets.depth == depth or (job.brackets.depths is some(depths) and depths.has(depth))
}

// Whether the shims that a bracket of this depth needs are within the limits.
pub spec fn fits(job: Job, bracket: Reading, depth: Mm, car: Position) -> Bool {
  job.shims.min <= space_behind(job, bracket, depth, car) <= job.shims.max
}

// Whether one of the job's sizes fits the bracket at this reading, if there is one.
pub spec fn is_shimmable(job: Job, reading: Reading, car: Position) -> Bool {
  if is_bracket(job, reading.spot) {
    (job.brackets.depth is some(depth) and fits(job, reading, depth, car))
      or (job.brackets.depths is some(depths)
        and any size in depths { fits(job, reading, size, car) })
  }
}

// Whether there's a bracket at this reading that needs the rails further to the left, or to the
// right, in a job with one depth. A bracket pulls them toward its wall if its shims are too thick,
// and pushes if too thin.
pub spec fn needs_move(job: Job, reading: Reading, car: Position, toward: Side) -> Bool {
  is_bracket(job, reading.spot)
    and job.brackets.depth is some(depth)
    and if reading.spot.side == toward {
      space_behind(job, reading, depth, car) > job.shims.max
    } else {
      space_behind(job, reading, depth, car) < job.shims.min
    }
}

pub spec fn keeps_shim_limits(job: Job, readings: [Reading], car: Position) -> Bool {
  every reading in readings { is_shimmable(job, reading, car) }
}

// How many measured brackets no size fits.
pub spec fn count_misfits(job: Job, readings: [Reading], car: Position) -> Int {
  readings.count(reading => not is_shimmable(job, reading, car))
}

// Whether even the tightest reading has this much to spare.
pub spec fn leaves(job: Job, readings: [Reading], car: Position, amount: Mm) -> Bool {
  every reading in readings { room(job, reading, car) >= amount }
}

pub spec type Axis = left_right | front_back

// The same, for just the two walls of one axis.
pub spec fn leaves_on(
  axis: Axis,
  job: Job,
  readings: [Reading],
  car: Position,
  amount: Mm,
) -> Bool {
  every reading in readings {
    if (reading.spot.side is :left | :right) == (axis == :left_right) {
      room(job, reading, car) >= amount
    }
  }
}

// Whether `car` has as much to spare as `other`, both from left to right and from front to back. A
// wall with no reading may be any distance away, so then only shortfalls are compared.
pub spec fn is_as_roomy(job: Job, readings: [Reading], car: Position, other: Position) -> Bool {
  every axis: Axis, amount: Mm {
    if (measures_every_wall(readings) or amount <= 0)
        and leaves_on(axis, job, readings, other, amount) {
      leaves_on(axis, job, readings, car, amount)
    }
  }
}

// Whether a position is good for all of these readings.
pub spec fn works(job: Job, readings: [Reading], car: Position) -> Bool {
  keeps_shim_limits(job, readings, car) and leaves(job, readings, car, 0)
}

pub spec fn measures_side_walls(readings: [Reading]) -> Bool {
  (any reading in readings { reading.spot.side == :left })
    and any reading in readings { reading.spot.side == :right }
}

pub spec fn measures_every_wall(readings: [Reading]) -> Bool {
  every side: Side {
    any reading in readings { reading.spot.side == side }
  }
}

// The harm: an installer packs a bracket with the shims that are listed, and its rail's tip doesn't
// land where it's listed, or the car doesn't fit between the tips.
pub proof fn shims_reach_the_tips(job: Job, bracket: Reading, depth: Length, car: Position) {
  require is_bracket(job, bracket.spot)
  claim right_tip(job, car) - left_tip(job, car) == job.car.width + 2 * job.rails.standoff
  claim if bracket.spot.side == :left {
    bracket.spot.wire.x
        - bracket.distance
        + space_behind(job, bracket, depth, car)
        + depth
        + job.rails.height
      == left_tip(job, car)
  } else {
    bracket.spot.wire.x
        + bracket.distance
        - space_behind(job, bracket, depth, car)
        - depth
        - job.rails.height
      == right_tip(job, car)
  }
}

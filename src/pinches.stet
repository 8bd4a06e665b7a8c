// Finds where the shaft is simply too small for the car and its gaps.
//
// The list of shortfalls isn't enough to show where to cut. The best position shares a shortfall
// between opposite walls, so one bulge can make many plumb floors too tight, and an odd tenth may
// fall on them alone. So each axis's worst pinch is named, which always includes its worst bulge.
//
// That bulge can also hide a smaller one. Say that the back wall leaves 24 mm too little at one
// floor, and 9 mm too little at another. The car goes 12 mm forward to share the 24, which gives
// the second floor 3 mm to spare. That's a hidden bulge: it's no shortfall now, but the survey
// would fail on it once the first was cut back. So it gets a pinch of its own.
import ./centering
import ./geometry { Position, origin }
import ./jobs { Job, Side }
import ./lengths { Mm }
import ./rules { leaves, room }
import ./surveys { Reading }

// Readings of two opposite walls, which are too close together by `amount`.
pub data Pinch { first: Reading, second: Reading, amount: Mm }

// On each axis, returns the worst pinch, and then one for each bulge that `position` hides.
pub fn find(job: Job, readings: [Reading], position: Position) -> List<Pinch> {
  // A pinch is real: no position gives every reading its gap.
  claim if not result.is_empty() {
    every car: Position { not leaves(job, readings, car, 0) }
  }

  // The harm: a shaft is too small wherever the car goes, and nobody is told where to cut it back.
  claim if result.is_empty() {
    any car: Position { leaves(job, readings, car, 0) }
  }

  claim every pinch in result { is_pinch(pinch, job, readings) }

  // Of all the readings that are too close together on an axis, the closest two are named.
  claim every first in readings, second in readings {
    if faces(first, second) and shortage(job, first, second) > 0 {
      any pinch in result {
        pinch.first.spot.side == first.spot.side and pinch.amount >= shortage(job, first, second)
      }
    }
  }

  // So are the rest, unless they're too tight at the position, which makes them shortfalls.
  claim every first in readings, second in readings {
    if faces(first, second) and shortage(job, first, second) > 0 {
      is_exposed(first, result, job, position) and is_exposed(second, result, job, position)
    }
  }

  found = pinches_on_axis(job, readings, :left, :right, position)
    + pinches_on_axis(job, readings, :front, :back, position)

  // Wherever the car goes, a pinch's two readings share its amount.
  prove every pinch in found, car: Position {
    room(job, pinch.first, car) + room(job, pinch.second, car) == -pinch.amount
  }

  prove if not found.is_empty() { is_pinch(found[0], job, readings) }

  // With no pinch, the car fits in the center.
  spec envelope = centering.envelope(job, readings)
  prove if found.is_empty() { envelope.leaves(envelope.center(), 0) }
  found
}

fn pinches_on_axis(
  job: Job,
  readings: [Reading],
  side: Side,
  opposite: Side,
  position: Position,
) -> List<Pinch> {
  require (side, opposite) is (:left, :right) | (:front, :back)
  claim every pinch in result { is_pinch(pinch, job, readings) }
  claim every first in readings, second in readings {
    if first.spot.side == side
        and second.spot.side == opposite
        and shortage(job, first, second) > 0 {
      result is [worst, ..]
        and worst.first.spot.side == side
        and worst.amount >= shortage(job, first, second)
        and is_exposed(first, result, job, position)
        and is_exposed(second, result, job, position)
    }
  }

  one = nearest(job, readings, side) else return []
  other = nearest(job, readings, opposite) else return []
  worst = pinch_between(job, one, other) else return []
  [worst] + hidden_bulges(worst, job, readings, position)
}

// The readings that have their gap at the position, yet are pinched against the worst pinch's
// opposite reading. The greatest amounts come first, and equals stay in the readings' order.
fn hidden_bulges(worst: Pinch, job: Job, readings: [Reading], position: Position) -> List<Pinch> {
  proved require is_pinch(worst, job, readings)
  claim every pinch in result { is_pinch(pinch, job, readings) }
  claim every reading in readings {
    if is_also_pinched(reading, worst, job) { is_exposed(reading, result, job, position) }
  }

  var found = List<Pinch>()
  for index, reading in readings {
    invariant every done in 0..index {
      if is_also_pinched(readings[done], worst, job) {
        is_exposed(readings[done], found, job, position)
      }
    }

    if geometry.spare(job, reading, position) < 0 { continue }
    if pinch_if_swapped_in(worst, job, reading) is some(pinch) { found.push(pinch) }
  }

  found.sorted_by(pinch => -pinch.amount)
}

// The pinch that's left if this reading takes the place of the worst one on its own wall.
fn pinch_if_swapped_in(worst: Pinch, job: Job, reading: Reading) -> Pinch? {
  proved require faces(worst.first, worst.second)
  claim (result is not none) == is_also_pinched(reading, worst, job)
  claim if result is some(pinch) {
    faces(pinch.first, pinch.second)
      and pinch.amount == shortage(job, pinch.first, pinch.second)
      and pinch.amount > 0
      and ((pinch.first == reading and pinch.second == worst.second)
        or (pinch.first == worst.first and pinch.second == reading))
  }

  if reading == worst.first or reading == worst.second {
    none
  } else if reading.spot.side == worst.first.spot.side {
    pinch_between(job, reading, worst.second)
  } else if reading.spot.side == worst.second.spot.side {
    pinch_between(job, worst.first, reading)
  } else {
    none
  }
}

// Returns none if there's room for the car and its gaps between two readings that face.
fn pinch_between(job: Job, first: Reading, second: Reading) -> Pinch? {
  spare = geometry.spare(job, first, origin) + geometry.spare(job, second, origin)
  if spare < 0 { Pinch { first, second, amount: -spare } } else { none }
}

fn nearest(job: Job, readings: [Reading], side: Side) -> Reading? {
  on_side = readings.filter(reading => reading.spot.side == side)
  on_side.min_by(reading => geometry.spare(job, reading, origin))
}

pub spec fn faces(first: Reading, second: Reading) -> Bool {
  (first.spot.side, second.spot.side) is (:left, :right) | (:front, :back)
}

// How much more the car and its two gaps need than there is between two readings that face.
pub spec fn shortage(job: Job, first: Reading, second: Reading) -> Mm {
  (near, far) = (first.spot.wire, second.spot.wire)
  measured = first.distance + second.distance
  if first.spot.side == :left {
    job.gaps.left + job.car.width + job.gaps.right - (measured + far.x - near.x)
  } else {
    job.gaps.front + job.car.depth + job.gaps.back - (measured + far.y - near.y)
  }
}

spec fn is_pinch(pinch: Pinch, job: Job, readings: [Reading]) -> Bool {
  readings.has(pinch.first)
    and readings.has(pinch.second)
    and faces(pinch.first, pinch.second)
    and pinch.amount == shortage(job, pinch.first, pinch.second)
    and pinch.amount > 0
}

// Whether the report will name this reading, as a shortfall or in a pinch.
spec fn is_exposed(reading: Reading, list: [Pinch], job: Job, car: Position) -> Bool {
  room(job, reading, car) < 0
    or any pinch in list { pinch.first == reading or pinch.second == reading }
}

spec fn is_also_pinched(reading: Reading, worst: Pinch, job: Job) -> Bool {
  reading != worst.first
    and reading != worst.second
    and ((faces(reading, worst.second) and shortage(job, reading, worst.second) > 0)
      or (faces(worst.first, reading) and shortage(job, worst.first, reading) > 0))
}

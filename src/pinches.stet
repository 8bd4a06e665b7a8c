// Finds where the shaft is simply too small for the car and its gaps.
//
// The best position shares a shortfall between opposite walls, so one bulge can make many plumb
// floors too tight, and an odd tenth may fall on them alone. A pinch always names the bulge. It
// also takes a pinch to name a smaller one, if the first has pushed the car clear of it.
import ./centering
import ./geometry { Position, origin }
import ./jobs { Job, Side }
import ./lengths { Mm }
import ./rules { leaves, room }
import ./surveys { Reading }

// Readings of two opposite walls, which are too close together by `amount`.
pub data Pinch { first: Reading, second: Reading, amount: Mm }

// On each axis, returns the closest two readings, and then those that `position` hides.
pub fn find(job: Job, readings: [Reading], position: Position) -> List<Pinch> {
  // A pinch is real: no position gives every reading its gap.
  claim if not result.is_empty() {
    every car: Position { not leaves(job, readings, car, 0) }
  }

  // The harm: a shaft is too small wherever the car goes, and nobody is told where to cut it back.
  claim if result.is_empty() {
    any car: Position { leaves(job, readings, car, 0) }
  }

  claim every pinch in result { is_pinch(pinch, job, readings) }

  // Of all the readings that are too close together on an axis, the closest two are named.
  claim every first in readings, second in readings {
    if faces(first, second) and shortage(job, first, second) > 0 {
      any pinch in result {
        pinch.first.spot.side == first.spot.side and pinch.amount >= shortage(job, first, second)
      }
    }
  }

  // So are the rest, unless they're too tight at the position, which makes them shortfalls.
  claim every first in readings, second in readings {
    if faces(first, second) and shortage(job, first, second) > 0 {
      is_exposed(first, result, job, position) and is_exposed(second, result, job, position)
    }
  }

  found = on_axis(job, readings, :left, :right, position)
    + on_axis(job, readings, :front, :back, position)

  // Wherever the car goes, a pinch's two readings share its amount.
  prove every pinch in found, car: Position {
    room(job, pinch.first, car) + room(job, pinch.second, car) == -pinch.amount
  }

  prove if not found.is_empty() { is_pinch(found[0], job, readings) }

  // With no pinch, the car fits in the center.
  spec envelope = centering.envelope(job, readings)
  prove if found.is_empty() { envelope.leaves(envelope.center(), 0) }
  prove if found.is_empty() { leaves(job, readings, envelope.center(), 0) }
  found
}

pub spec fn faces(first: Reading, second: Reading) -> Bool {
  (first.spot.side, second.spot.side) is (:left, :right) | (:front, :back)
}

// How much more the car and its two gaps need than there is between two readings that face.
pub spec fn shortage(job: Job, first: Reading, second: Reading) -> Mm {
  (near, far) = (first.spot.wire, second.spot.wire)
  measured = first.distance + second.distance
  if first.spot.side == :left {
    job.gaps.left + job.car.width + job.gaps.right - (measured + far.x - near.x)
  } else {
    job.gaps.front + job.car.depth + job.gaps.back - (measured + far.y - near.y)
  }
}

spec fn is_pinch(pinch: Pinch, job: Job, readings: [Reading]) -> Bool {
  readings.has(pinch.first)
    and readings.has(pinch.second)
    and faces(pinch.first, pinch.second)
    and pinch.amount == shortage(job, pinch.first, pinch.second)
    and pinch.amount > 0
}

spec fn is_exposed(reading: Reading, list: [Pinch], job: Job, car: Position) -> Bool {
  room(job, reading, car) < 0
    or any pinch in list { pinch.first == reading or pinch.second == reading }
}

fn on_axis(
  job: Job,
  readings: [Reading],
  side: Side,
  opposite: Side,
  position: Position,
) -> List<Pinch> {
  require (side, opposite) is (:left, :right) | (:front, :back)
  claim every pinch in result { is_pinch(pinch, job, readings) }
  claim every first in readings, second in readings {
    if first.spot.side == side
        and second.spot.side == opposite
        and shortage(job, first, second) > 0 {
      result is [closest, ..]
        and closest.first.spot.side == side
        and closest.amount >= shortage(job, first, second)
        and is_exposed(first, result, job, position)
        and is_exposed(second, result, job, position)
    }
  }

  closest = between(job, readings, side, opposite) else return []
  [closest] + hidden_by(closest, job, readings, position)
}

// Sets each other reading that has its gap at the position against the opposite one of the closest
// two. The worst come first, and equals stay in the readings' order.
fn hidden_by(closest: Pinch, job: Job, readings: [Reading], position: Position) -> List<Pinch> {
  proved require is_pinch(closest, job, readings)
  claim every pinch in result { is_pinch(pinch, job, readings) }
  claim every reading in readings {
    if is_also_pinched(reading, closest, job) { is_exposed(reading, result, job, position) }
  }

  var found = List<Pinch>()
  for index, reading in readings {
    invariant every done in 0..index {
      if is_also_pinched(readings[done], closest, job) {
        is_exposed(readings[done], found, job, position)
      }
    }

    if geometry.spare(job, reading, position) < 0 { continue }
    if against(closest, job, reading) is some(pinch) { found.push(pinch) }
  }

  found.sorted_by(pinch => -pinch.amount)
}

spec fn is_also_pinched(reading: Reading, closest: Pinch, job: Job) -> Bool {
  reading != closest.first
    and reading != closest.second
    and ((faces(reading, closest.second) and shortage(job, reading, closest.second) > 0)
      or (faces(closest.first, reading) and shortage(job, closest.first, reading) > 0))
}

fn against(closest: Pinch, job: Job, reading: Reading) -> Pinch? {
  proved require faces(closest.first, closest.second)
  claim (result is not none) == is_also_pinched(reading, closest, job)
  claim if result is some(pinch) {
    faces(pinch.first, pinch.second)
      and pinch.amount == shortage(job, pinch.first, pinch.second)
      and pinch.amount > 0
      and ((pinch.first == reading and pinch.second == closest.second)
        or (pinch.first == closest.first and pinch.second == reading))
  }

  if reading == closest.first or reading == closest.second {
    none
  } else if reading.spot.side == closest.first.spot.side {
    pinch_of(job, reading, closest.second)
  } else if reading.spot.side == closest.second.spot.side {
    pinch_of(job, closest.first, reading)
  } else {
    none
  }
}

fn between(job: Job, readings: [Reading], side: Side, opposite: Side) -> Pinch? {
  require (side, opposite) is (:left, :right) | (:front, :back)
  claim if result is some(pinch) {
    is_pinch(pinch, job, readings) and pinch.first.spot.side == side
  }

  claim every first in readings, second in readings {
    if first.spot.side == side
        and second.spot.side == opposite
        and shortage(job, first, second) > 0 {
      result is some(pinch) and pinch.amount >= shortage(job, first, second)
    }
  }

  claim if result is some(pinch) {
    every car: Position {
      room(job, pinch.first, car) + room(job, pinch.second, car) == -pinch.amount
    }
  }

  pinch_of(job, try nearest(job, readings, side), try nearest(job, readings, opposite))
}

// Returns none if there's room for the car and its gaps between two readings that face.
fn pinch_of(job: Job, first: Reading, second: Reading) -> Pinch? {
  spare = geometry.spare(job, first, origin) + geometry.spare(job, second, origin)
  if spare < 0 { Pinch { first, second, amount: -spare } } else { none }
}

fn nearest(job: Job, readings: [Reading], side: Side) -> Reading? {
  on_side = readings.filter(reading => reading.spot.side == side)
  on_side.min_by(reading => geometry.spare(job, reading, origin))
}

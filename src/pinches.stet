// Finds where the shaft is simply too small for the car and its gaps.
//
// The best position shares a shortfall between opposite walls, so one bulge can make many plumb
// floors too tight, and an odd tenth may fall on them alone. A pinch always names the bulge.
import ./centering
import ./geometry { Position, origin }
import ./jobs { Job, Side }
import ./lengths { Mm }
import ./rules { leaves, room }
import ./surveys { Reading }

// The nearest readings of two opposite walls, which are too close together by `amount`.
pub data Pinch { first: Reading, second: Reading, amount: Mm }

pub fn find(job: Job, readings: [Reading]) -> List<Pinch> {
  // A pinch is real: no position gives every reading its gap.
  claim if not result.is_empty() {
    every car: Position { not leaves(job, readings, car, 0) }
  }

  // The harm: a shaft is too small wherever the car goes, and nobody is told where to cut it back.
  claim if result.is_empty() {
    any car: Position { leaves(job, readings, car, 0) }
  }

  claim every pinch in result { is_pinch(pinch, job, readings) }

  // Of all the readings that are too close together on an axis, the closest two are named.
  claim every first in readings, second in readings {
    if faces(first, second) and shortage(job, first, second) > 0 {
      any pinch in result {
        pinch.first.spot.side == first.spot.side and pinch.amount >= shortage(job, first, second)
      }
    }
  }

  found = [(Side.left, Side.right), (Side.front, Side.back)].filter_map(
    ((side, opposite)) => between(job, readings, side, opposite)
  )

  // With no pinch, the car fits in the center.
  spec envelope = centering.envelope(job, readings)
  prove if found.is_empty() { envelope.leaves(envelope.center(), 0) }
  prove if found.is_empty() { leaves(job, readings, envelope.center(), 0) }
  found
}

pub spec fn faces(first: Reading, second: Reading) -> Bool {
  (first.spot.side, second.spot.side) is (:left, :right) | (:front, :back)
}

// How much more the car and its two gaps need than there is between two readings that face.
pub spec fn shortage(job: Job, first: Reading, second: Reading) -> Mm {
  (near, far) = (first.spot.wire, second.spot.wire)
  measured = first.distance + second.distance
  if first.spot.side == :left {
    job.gaps.left + job.car.width + job.gaps.right - (measured + far.x - near.x)
  } else {
    job.gaps.front + job.car.depth + job.gaps.back - (measured + far.y - near.y)
  }
}

spec fn is_pinch(pinch: Pinch, job: Job, readings: [Reading]) -> Bool {
  readings.has(pinch.first)
    and readings.has(pinch.second)
    and faces(pinch.first, pinch.second)
    and pinch.amount == shortage(job, pinch.first, pinch.second)
    and pinch.amount > 0
}

fn between(job: Job, readings: [Reading], side: Side, opposite: Side) -> Pinch? {
  require (side, opposite) is (:left, :right) | (:front, :back)
  claim if result is some(pinch) {
    is_pinch(pinch, job, readings) and pinch.first.spot.side == side
  }

  claim every first in readings, second in readings {
    if first.spot.side == side
        and second.spot.side == opposite
        and shortage(job, first, second) > 0 {
      result is some(pinch) and pinch.amount >= shortage(job, first, second)
    }
  }

  claim if result is some(pinch) {
    every car: Position {
      room(job, pinch.first, car) + room(job, pinch.second, car) == -pinch.amount
    }
  }

  first = try nearest(job, readings, side)
  second = try nearest(job, readings, opposite)
  spare = geometry.spare(job, first, origin) + geometry.spare(job, second, origin)
  if spare < 0 { Pinch { first, second, amount: -spare } } else { none }
}

fn nearest(job: Job, readings: [Reading], side: Side) -> Reading? {
  on_side = readings.filter(reading => reading.spot.side == side)
  on_side.min_by(reading => geometry.spare(job, reading, origin))
}

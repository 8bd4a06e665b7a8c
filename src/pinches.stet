// Finds where the shaft is simply too small for the car and its gaps.
//
// The best position shares a shortfall between opposite walls, so one bulge can make many plumb
// floors too tight, and an odd tenth may fall on them alone. A pinch always names the bulge.
import ./geometry { Position, origin }
import ./jobs { Job, Side }
import ./lengths { Mm }
import ./rules { leaves, room }
import ./surveys { Reading }

// The nearest readings of two opposite walls, which are too close together by `amount`.
pub data Pinch { first: Reading, second: Reading, amount: Mm }

pub fn find(job: Job, readings: [Reading]) -> List<Pinch> {
  // A pinch is real: no position gives every reading its gap.
  claim if not result.is_empty() {
    every car: Position { not leaves(job, readings, car, 0) }
  }

  [(Side.left, Side.right), (Side.front, Side.back)].filter_map(
    ((side, opposite)) => between(job, readings, side, opposite)
  )
}

fn between(job: Job, readings: [Reading], side: Side, opposite: Side) -> Pinch? {
  require (side, opposite) is (:left, :right) | (:front, :back)
  claim if result is some(pinch) {
    pinch.amount > 0 and readings.has(pinch.first) and readings.has(pinch.second)
  }

  claim if result is some(pinch) {
    every car: Position {
      room(job, pinch.first, car) + room(job, pinch.second, car) == -pinch.amount
    }
  }

  first = try nearest(job, readings, side)
  second = try nearest(job, readings, opposite)
  spare = geometry.spare(job, first, origin) + geometry.spare(job, second, origin)
  if spare < 0 { Pinch { first, second, amount: -spare } } else { none }
}

fn nearest(job: Job, readings: [Reading], side: Side) -> Reading? {
  on_side = readings.filter(reading => reading.spot.side == side)
  on_side.min_by(reading => geometry.spare(job, reading, origin))
}

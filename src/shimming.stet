// Finds how far left and right the shim limits let the rails go, for a job with one bracket depth.
import ./geometry { Position }
import ./jobs { Job, Side }
import ./lengths { Length, Mm }
import ./rules { is_shimmable, keeps_shim_limits, needs_move }
import ./surveys { Reading, Spot }

// A limit on the car's x, and the bracket that sets it.
pub data Stop { x: Mm, bracket: Spot }

// The stops are the wrong way around if no position suits every bracket.
pub data Travel { leftmost: Stop, rightmost: Stop }

// Returns none if no bracket was measured, so that nothing limits the position.
pub fn travel(job: Job, depth: Length, readings: [Reading]) -> Travel? {
  proved require job.brackets.depth == depth
  claim every car: Position {
    keeps_shim_limits(job, readings, car) == match result {
      some(found) => found.leftmost.x <= car.x <= found.rightmost.x
      none => true
    }
  }

  claim if result is some(found) { names_stops(found, job, readings) }

  brackets = readings.filter(reading => geometry.has_bracket(job, reading.spot))
  lower = try brackets.max_by(bracket => x_range(job, depth, bracket).0)
  upper = try brackets.min_by(bracket => x_range(job, depth, bracket).1)
  Travel {
    leftmost: Stop { x: x_range(job, depth, lower).0, bracket: lower.spot },
    rightmost: Stop { x: x_range(job, depth, upper).1, bracket: upper.spot },
  }
}

pub fn Travel.is_empty(self) -> Bool { @leftmost.x > @rightmost.x }

// Whether each stop is exactly where its own bracket's shims reach a limit, and no other bracket
// would have stopped the rails sooner.
pub spec fn names_stops(found: Travel, job: Job, readings: [Reading]) -> Bool {
  is_stop(found.leftmost, :right, job, readings) and is_stop(found.rightmost, :left, job, readings)
}

spec fn is_stop(stop: Stop, back: Side, job: Job, readings: [Reading]) -> Bool {
  (any named in readings {
    named.spot == stop.bracket and every car: Position {
      needs_move(job, named, car, back) == is_past(stop, back, car)
    }
  })
    and every other in readings, car: Position {
      if needs_move(job, other, car, back) { is_past(stop, back, car) }
    }
}

// Whether the car would have to go toward `back` to reach the stop.
spec fn is_past(stop: Stop, back: Side, car: Position) -> Bool {
  if back == :right { car.x < stop.x } else { car.x > stop.x }
}

// The least and the greatest x that one bracket allows. Moving right thickens a left bracket's
// shims, and thins a right one's.
fn x_range(job: Job, depth: Length, bracket: Reading) -> (Mm, Mm) {
  require geometry.has_bracket(job, bracket.spot)
  proved require job.brackets.depth == depth
  claim every car: Position {
    is_shimmable(job, bracket, car) == (result.0 <= car.x <= result.1)
  }

  claim every car: Position {
    needs_move(job, bracket, car, :right) == (car.x < result.0)
      and needs_move(job, bracket, car, :left) == (car.x > result.1)
  }

  at_origin = geometry.shim(job, bracket, depth, geometry.origin)
  if bracket.spot.side == :left {
    (job.shims.min - at_origin, job.shims.max - at_origin)
  } else {
    (at_origin - job.shims.max, at_origin - job.shims.min)
  }
}

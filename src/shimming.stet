// Finds how far left and right the shim limits let the rails go.
import ./geometry { Position }
import ./jobs { Job }
import ./lengths { Mm }
import ./rules { is_shimmable, keeps_shim_limits }
import ./surveys { Reading, Spot }

// A limit on the car's x, and the bracket that sets it.
pub data Stop { x: Mm, bracket: Spot }

// The stops are the wrong way around if no position suits every bracket.
pub data Travel { leftmost: Stop, rightmost: Stop }

// Returns none if no bracket was measured, so that nothing limits the position.
pub fn travel(job: Job, readings: [Reading]) -> Travel? {
  claim every car: Position {
    keeps_shim_limits(job, readings, car) == match result {
      some(found) => found.leftmost.x <= car.x <= found.rightmost.x
      none => true
    }
  }

  brackets = readings.filter(reading => geometry.has_bracket(job, reading.spot))
  lower = try brackets.max_by(bracket => x_range(job, bracket).0)
  upper = try brackets.min_by(bracket => x_range(job, bracket).1)
  Travel {
    leftmost: Stop { x: x_range(job, lower).0, bracket: lower.spot },
    rightmost: Stop { x: x_range(job, upper).1, bracket: upper.spot },
  }
}

pub fn Travel.is_empty(self) -> Bool { @leftmost.x > @rightmost.x }

// The least and the greatest x that one bracket allows. Moving right thickens a left bracket's
// shims, and thins a right one's.
fn x_range(job: Job, bracket: Reading) -> (Mm, Mm) {
  require geometry.has_bracket(job, bracket.spot)
  claim every car: Position {
    is_shimmable(job, bracket, car) == (result.0 <= car.x <= result.1)
  }

  at_origin = geometry.shim(job, bracket, geometry.origin)
  if bracket.spot.side == :left {
    (job.shims.min - at_origin, job.shims.max - at_origin)
  } else {
    (at_origin - job.shims.max, at_origin - job.shims.min)
  }
}

// Finds the position with the most to spare at its tightest point, if shims were no object.
//
// Only the nearest reading of each wall matters. Moving away from one wall is moving toward the
// opposite one, so the best place is halfway between them, on each axis.
import ./geometry { Position, origin }
import ./jobs { Job, Side }
import ./lengths { Mm }
import ./rules { leaves, room }
import ./surveys { Reading }

// The least that each side has to spare, with the car's corner at the origin.
pub data Envelope { left: Mm, right: Mm, front: Mm, back: Mm }

// Returns none if some wall has no reading at all.
pub fn envelope(job: Job, readings: [Reading]) -> Envelope? {
  claim (result is not none) == every side: Side {
    any reading in readings { reading.spot.side == side }
  }

  claim if result is some(found) {
    every car: Position, amount: Mm {
      leaves(job, readings, car, amount) == (found.tightest(car) >= amount)
    }
  }

  Envelope {
    left: try least_spare(job, readings, :left),
    right: try least_spare(job, readings, :right),
    front: try least_spare(job, readings, :front),
    back: try least_spare(job, readings, :back),
  }
}

// An odd tenth of a millimeter goes to the right or the back.
pub fn Envelope.center(self) -> Position {
  claim every other: Position { @tightest(other) <= @tightest(result) }

  Position { x: (@right - @left).div(2, :floor), y: (@back - @front).div(2, :floor) }
}

pub spec fn Envelope.tightest(self, car: Position) -> Mm {
  min(min(@left + car.x, @right - car.x), min(@front + car.y, @back - car.y))
}

fn least_spare(job: Job, readings: [Reading], side: Side) -> Mm? {
  claim (result is not none) == any reading in readings { reading.spot.side == side }
  claim if result is some(least) {
    (every reading in readings {
      if reading.spot.side == side { room(job, reading, origin) >= least }
    })
      and any reading in readings {
        reading.spot.side == side and room(job, reading, origin) == least
      }
  }

  on_side = readings.filter(reading => reading.spot.side == side)
  on_side.map(reading => geometry.spare(job, reading, origin)).min()
}

// Finds the position with the most to spare at its tightest point, if shims were no object.
//
// Only the nearest reading of each wall matters. Moving away from one wall is moving toward the
// opposite one, so the best place is halfway between them, on each axis.
import ./geometry { Position, origin }
import ./jobs { Job, Side }
import ./lengths { Mm }
import ./rules { Axis, leaves, leaves_on, measures_every_wall, measures_side_walls, room }
import ./surveys { Reading }

// The least that each side has to spare, with the car's corner at the origin, or none if that wall
// has no reading at all.
pub data Envelope { left: Mm?, right: Mm?, front: Mm?, back: Mm? }

pub fn envelope(job: Job, readings: [Reading]) -> Envelope {
  claim result.has_every_wall() == measures_every_wall(readings)
  claim result.has_side_walls() == measures_side_walls(readings)
  claim every car: Position, amount: Mm {
    leaves(job, readings, car, amount) == result.leaves(car, amount)
  }

  claim every axis: Axis, car: Position, amount: Mm {
    leaves_on(axis, job, readings, car, amount) == result.leaves_on(axis, car, amount)
  }

  claim if result.has_side_walls() {
    every car: Position, amount: Mm {
      leaves_on(:left_right, job, readings, car, amount) == (result.spare_at(car.x) >= amount)
    }
  }

  Envelope {
    left: least_spare(job, readings, :left),
    right: least_spare(job, readings, :right),
    front: least_spare(job, readings, :front),
    back: least_spare(job, readings, :back),
  }
}

pub fn Envelope.has_every_wall(self) -> Bool {
  @left is not none and @right is not none and @front is not none and @back is not none
}

pub fn Envelope.has_side_walls(self) -> Bool { @left is not none and @right is not none }

pub fn Envelope.center(self) -> Position {
  claim every other: Position, amount: Mm {
    if (@has_every_wall() or amount <= 0) and @leaves(other, amount) { @leaves(result, amount) }
  }

  Position { x: halfway(@left, @right), y: halfway(@front, @back) }
}

// What's left at the tighter of the left and right walls. The car is taken to just clear one that
// wasn't measured, so that no x has more to spare than the center.
pub fn Envelope.spare_across(self, x: Mm) -> Mm {
  claim result == @spare_at(x)

  min(@left.map(spare => spare + x) else 0, @right.map(spare => spare - x) else 0)
}

pub spec fn Envelope.spare_at(self, x: Mm) -> Mm {
  left = if @left is some(spare) { spare + x } else { 0 }
  right = if @right is some(spare) { spare - x } else { 0 }
  if left < right { left } else { right }
}

// Whether x has more to spare from left to right, or as much and is no further right. Without both
// walls, no position is given, so a tie can go either way.
pub spec fn Envelope.prefers(self, x: Mm, other: Mm) -> Bool {
  @spare_at(x) > @spare_at(other)
    or (@spare_at(x) == @spare_at(other) and (x <= other or not @has_side_walls()))
}

pub spec fn Envelope.leaves(self, car: Position, amount: Mm) -> Bool {
  @leaves_on(:left_right, car, amount) and @leaves_on(:front_back, car, amount)
}

pub spec fn Envelope.leaves_on(self, axis: Axis, car: Position, amount: Mm) -> Bool {
  (low, high, at) = if axis == :left_right {
    (@left, @right, car.x)
  } else {
    (@front, @back, car.y)
  }

  (if low is some(spare) { spare + at >= amount })
    and (if high is some(spare) { spare - at >= amount })
}

// An odd tenth of a millimeter goes to the right or the back. A wall that wasn't measured may be
// any distance away, so the car then just clears the one that was.
fn halfway(low_spare: Mm?, high_spare: Mm?) -> Mm {
  match (low_spare, high_spare) {
    (some(low), some(high)) => (high - low).div(2, :floor)
    (some(low), none) => -low
    (none, some(high)) => high
    (none, none) => 0
  }
}

fn least_spare(job: Job, readings: [Reading], side: Side) -> Mm? {
  claim (result is not none) == any reading in readings { reading.spot.side == side }
  claim if result is some(least) {
    (every reading in readings {
      if reading.spot.side == side { room(job, reading, origin) >= least }
    })
      and any reading in readings {
        reading.spot.side == side and room(job, reading, origin) == least
      }
  }

  on_side = readings.filter(reading => reading.spot.side == side)
  on_side.map(reading => geometry.spare(job, reading, origin)).min()
}

// Where things are in plan, once the car has a position. The rails are straight and vertical, so
// one position holds for every floor.
//
//     wall | shims | bracket | rail | standoff | car | standoff | rail | bracket | shims | wall
import ./jobs { Job, Wire }
import ./lengths { Length, Mm }
import ./surveys { Reading, Spot }

// The front left corner of the car.
pub data Position { x: Mm, y: Mm }

pub const origin = Position { x: 0, y: 0 }

// The x of the rails' tips, and the y of their center line.
pub data RailPath { left_x: Mm, right_x: Mm, y: Mm }

pub fn rail_path(job: Job, position: Position) -> RailPath {
  RailPath {
    left_x: position.x - job.rails.standoff,
    right_x: position.x + job.car.width + job.rails.standoff,
    y: position.y + job.rails.from_car_front,
  }
}

// How far a wire hangs in front of or behind the rails' center line.
pub fn wire_offset(job: Job, wire: Wire, position: Position) -> Mm {
  (rail_path(job, position).y - wire.y).abs()
}

// The x of a side wall, or the y of the front or back wall.
pub fn wall(reading: Reading) -> Mm {
  wire = reading.spot.wire
  match reading.spot.side {
    :left => wire.x - reading.distance
    :right => wire.x + reading.distance
    :front => wire.y - reading.distance
    :back => wire.y + reading.distance
  }
}

// The distance from the car to the wall, which is negative if they would collide.
pub fn clearance(job: Job, reading: Reading, position: Position) -> Mm {
  match reading.spot.side {
    :left => position.x - wall(reading)
    :right => wall(reading) - (position.x + job.car.width)
    :front => position.y - wall(reading)
    :back => wall(reading) - (position.y + job.car.depth)
  }
}

// The clearance beyond the required gap, which is negative where it's too tight.
pub fn spare(job: Job, reading: Reading, position: Position) -> Mm {
  clearance(job, reading, position) - job.gaps.on(reading.spot.side)
}

pub fn has_bracket(job: Job, spot: Spot) -> Bool {
  match spot.side {
    :left => spot.wire.name == job.brackets.left_wire
    :right => spot.wire.name == job.brackets.right_wire
    :front | :back => false
  }
}

// The distance from a rail's back to its wall, which a bracket and its shims have to fill.
pub fn to_fill(job: Job, reading: Reading, position: Position) -> Mm {
  require reading.spot.side is :left | :right

  clearance(job, reading, position) - job.rails.standoff - job.rails.height
}

// The thickness of shims that fills the space between a bracket of this depth and its wall.
pub fn shim(job: Job, reading: Reading, depth: Length, position: Position) -> Mm {
  require reading.spot.side is :left | :right

  to_fill(job, reading, position) - depth
}

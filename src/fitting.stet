// Chooses the rails' position: as near the center as the shim limits allow.
import ./centering
import ./geometry { Position }
import ./jobs { Job }
import ./lengths { Mm }
import ./rules {
  Axis, is_shimmable, keeps_shim_limits, leaves, leaves_on, measures_every_wall, works,
}
import ./shimming { Travel }
import ./surveys { Reading, Spot }

// Where a case has a `center`, that is where the car would go if shims were no object.
//
// `unmeasured` means that some wall has no reading at all. Its position is no place for the rails,
// but no other within the shim limits falls short by less.
pub type Fit = placed(Placement) | no_position(Conflict) | unmeasured(Position)

// `held_by` is the bracket whose shims keep the car from the center, if one does.
pub data Placement { position: Position, center: Position, held_by: Spot? = none }

pub data Conflict { travel: Travel, center: Position, has_every_wall: Bool }

pub fn fit(job: Job, readings: [Reading]) -> Fit {
  claim match result {
    :placed(placement) => keeps_shim_limits(job, readings, placement.position)
      and every other: Position, amount: Mm {
        if keeps_shim_limits(job, readings, other) and leaves(job, readings, other, amount) {
          leaves(job, readings, placement.position, amount)
        }
      }
    :no_position(_) => every car: Position { not keeps_shim_limits(job, readings, car) }
    :unmeasured(trial) => keeps_shim_limits(job, readings, trial)
      and every other: Position, amount: Mm {
        if amount <= 0
            and keeps_shim_limits(job, readings, other)
            and leaves(job, readings, other, amount) {
          leaves(job, readings, trial, amount)
        }
      }
  }

  claim measures_every_wall(readings) == match result {
    :placed(_) => true
    :no_position(conflict) => conflict.has_every_wall
    :unmeasured(_) => false
  }

  // The axis that isn't the tightest is made as generous as it can be, too.
  claim if result is :placed(placement) {
    every axis: Axis, other: Position, amount: Mm {
      if keeps_shim_limits(job, readings, other) and leaves_on(axis, job, readings, other, amount) {
        leaves_on(axis, job, readings, placement.position, amount)
      }
    }
  }

  // A center is the best position with the shim limits set aside.
  claim if result is :placed(Placement { center, .. })
      | :no_position(Conflict { center, has_every_wall: true, .. }) {
    every axis: Axis, other: Position, amount: Mm {
      if leaves_on(axis, job, readings, other, amount) {
        leaves_on(axis, job, readings, center, amount)
      }
    }
  }

  // The harm: a wall is cut back by more than another position would have needed.
  claim every other: Position, amount: Mm {
    if amount <= 0
        and leaves(job, readings, other, amount)
        and (result is :no_position(_) or keeps_shim_limits(job, readings, other)) {
      leaves(job, readings, result.judged_position(), amount)
    }
  }

  // The harm: a wall that needn't be cut back is named, because the other axis is short by more.
  claim every axis: Axis, other: Position, amount: Mm {
    if amount <= 0
        and leaves_on(axis, job, readings, other, amount)
        and (result is :no_position(_) or keeps_shim_limits(job, readings, other)) {
      leaves_on(axis, job, readings, result.judged_position(), amount)
    }
  }

  // A conflict names the two brackets that disagree most, and its stops are that far apart.
  claim if result is :no_position(conflict) {
    shimming.names_stops(conflict.travel, job, readings)
      and conflict.travel.leftmost.x > conflict.travel.rightmost.x
  }

  // The bracket that's said to hold the rails off center couldn't be shimmed any nearer to it.
  claim if result is :placed(Placement { position, center, held_by }) {
    match held_by {
      none => position == center
      some(spot) => position.y == center.y and position.x != center.x and any named in readings {
        named.spot == spot and every car: Position {
          if center.x <= car.x < position.x or position.x < car.x <= center.x {
            not is_shimmable(job, named, car)
          }
        }
      }
    }
  }

  envelope = centering.envelope(job, readings)
  center = envelope.center()
  has_every_wall = envelope.has_every_wall()
  placement = match shimming.travel(job, readings) {
    some(travel) if travel.is_empty() =>
      return :no_position(Conflict { travel, center, has_every_wall })
    some(travel) => place_within(travel, center)
    none => Placement { position: center, center }
  }

  if has_every_wall { :placed(placement) } else { :unmeasured(placement.position) }
}

// Where clearances are measured from. A bulge often breaks the shim limits as well as a gap, and
// the tight floor still has to be named, so a conflict is judged at its center.
pub fn Fit.judged_position(self) -> Position {
  match self {
    :placed(placement) => placement.position
    :no_position(conflict) => conflict.center
    :unmeasured(trial) => trial
  }
}

// The tightest clearance only shrinks on the way out from the center, so the nearer stop is best.
fn place_within(travel: Travel, center: Position) -> Placement {
  stop = if center.x < travel.leftmost.x {
    travel.leftmost
  } else if center.x > travel.rightmost.x {
    travel.rightmost
  } else {
    return Placement { position: center, center }
  }

  Placement { position: Position { x: stop.x, y: center.y }, center, held_by: stop.bracket }
}

// Chooses the rails' position: as near the center as the shim limits allow.
import ./centering { Envelope }
import ./geometry { Position }
import ./jobs { Job }
import ./lengths { Length, Mm }
import ./rules {
  Axis, is_shimmable, keeps_shim_limits, leaves, leaves_on, measures_every_wall, works,
}
import ./shimming { Travel }
import ./sizing
import ./specials { Specials }
import ./surveys { Reading, Spot }

// Where a case has a `center`, that is where the car would go if shims were no object.
//
// `unmeasured` means that some wall has no reading at all. Its position is no place for the rails,
// but no other within the shim limits falls short by less.
pub type Fit = placed(Placement) | no_position(Conflict) | unmeasured(Position)

// `held_by` is what keeps the car from the center, if anything does.
pub data Placement { position: Position, center: Position, held_by: Holder? = none }

// With one depth, it's one bracket's shims. With `depths`, no one bracket need be to blame.
pub type Holder = bracket(Spot) | sizes

pub data Conflict { cause: Cause, center: Position, has_every_wall: Bool }

// A job with one depth has stops that are the wrong way around. One with `depths` needs special
// brackets, which can't be chosen if the left or the right wall has no reading.
pub type Cause = stops(Travel) | specials(Specials?)

pub fn fit(job: Job, readings: [Reading]) -> Fit {
  claim match result {
    :placed(placement) => keeps_shim_limits(job, readings, placement.position)
      and every other: Position, amount: Mm {
        if keeps_shim_limits(job, readings, other) and leaves(job, readings, other, amount) {
          leaves(job, readings, placement.position, amount)
        }
      }
    :no_position(_) => every car: Position { not keeps_shim_limits(job, readings, car) }
    :unmeasured(trial) => keeps_shim_limits(job, readings, trial)
      and every other: Position, amount: Mm {
        if amount <= 0
            and keeps_shim_limits(job, readings, other)
            and leaves(job, readings, other, amount) {
          leaves(job, readings, trial, amount)
        }
      }
  }

  claim measures_every_wall(readings) == match result {
    :placed(_) => true
    :no_position(conflict) => conflict.has_every_wall
    :unmeasured(_) => false
  }

  // The axis that isn't the tightest is made as generous as it can be, too.
  claim if result is :placed(placement) {
    every axis: Axis, other: Position, amount: Mm {
      if keeps_shim_limits(job, readings, other) and leaves_on(axis, job, readings, other, amount) {
        leaves_on(axis, job, readings, placement.position, amount)
      }
    }
  }

  // A center is the best position with the shim limits set aside.
  claim if result is :placed(Placement { center, .. })
      | :no_position(Conflict { center, has_every_wall: true, .. }) {
    every axis: Axis, other: Position, amount: Mm {
      if leaves_on(axis, job, readings, other, amount) {
        leaves_on(axis, job, readings, center, amount)
      }
    }
  }

  // The harm: a wall is cut back by more than another position would have needed.
  claim every other: Position, amount: Mm {
    if amount <= 0
        and leaves(job, readings, other, amount)
        and (result is :no_position(_) or keeps_shim_limits(job, readings, other)) {
      leaves(job, readings, result.judged_position(), amount)
    }
  }

  // The harm: a wall that needn't be cut back is named, because the other axis is short by more.
  claim every axis: Axis, other: Position, amount: Mm {
    if amount <= 0
        and leaves_on(axis, job, readings, other, amount)
        and (result is :no_position(_) or keeps_shim_limits(job, readings, other)) {
      leaves_on(axis, job, readings, result.judged_position(), amount)
    }
  }

  // A conflict names the two brackets that disagree most, and its stops are that far apart.
  claim if result is :no_position(conflict) {
    match conflict.cause {
      :stops(travel) => job.brackets.depths is none
        and shimming.names_stops(travel, job, readings)
        and travel.leftmost.x > travel.rightmost.x
      :specials(_) => job.brackets.depths is not none
    }
  }

  // The bracket that's said to hold the rails off center couldn't be shimmed any nearer to it.
  claim if result is :placed(Placement { position, center, held_by }) {
    match held_by {
      none => position == center
      some(:sizes) =>
        job.brackets.depths is not none and position.y == center.y and position.x != center.x
      some(:bracket(spot)) => job.brackets.depths is none
        and position.y == center.y
        and position.x != center.x
        and any named in readings {
          named.spot == spot and every car: Position {
            if center.x <= car.x < position.x or position.x < car.x <= center.x {
              not is_shimmable(job, named, car)
            }
          }
        }
    }
  }

  envelope = centering.envelope(job, readings)
  match job.brackets.depth {
    some(depth) => fit_one_depth(job, depth, readings, envelope)
    none => fit_sizes(job, readings, envelope)
  }
}

// Where clearances are measured from. A bulge often breaks the shim limits as well as a gap, and
// the tight floor still has to be named, so a conflict is judged at its center.
pub fn Fit.judged_position(self) -> Position {
  match self {
    :placed(placement) => placement.position
    :no_position(conflict) => conflict.center
    :unmeasured(trial) => trial
  }
}

fn fit_one_depth(job: Job, depth: Length, readings: [Reading], envelope: Envelope) -> Fit {
  proved require job.brackets.depth == depth

  center = envelope.center()
  match shimming.travel(job, depth, readings) {
    some(travel) if travel.is_empty() => no_position(:stops(travel), envelope)
    some(travel) => settle(place_within(travel, center), envelope)
    none => settle(Placement { position: center, center }, envelope)
  }
}

fn fit_sizes(job: Job, readings: [Reading], envelope: Envelope) -> Fit {
  center = envelope.center()
  choices = sizing.choices(job, readings, envelope)
  x = sizing.best_fit(choices) else {
    if not envelope.has_side_walls() { return no_position(:specials(none), envelope) }
    return no_position(:specials(specials.find(job, readings, choices, center)), envelope)
  }

  held_by: Holder? = if x == center.x { none } else { :sizes }
  settle(Placement { position: Position { x, y: center.y }, center, held_by }, envelope)
}

fn settle(take placement: Placement, envelope: Envelope) -> Fit {
  if envelope.has_every_wall() { :placed(placement) } else { :unmeasured(placement.position) }
}

fn no_position(take cause: Cause, envelope: Envelope) -> Fit {
  :no_position(Conflict {
    cause,
    center: envelope.center(),
    has_every_wall: envelope.has_every_wall(),
  })
}

// The tightest clearance only shrinks on the way out from the center, so the nearer stop is best.
fn place_within(travel: Travel, center: Position) -> Placement {
  stop = if center.x < travel.leftmost.x {
    travel.leftmost
  } else if center.x > travel.rightmost.x {
    travel.rightmost
  } else {
    return Placement { position: center, center }
  }

  Placement {
    position: Position { x: stop.x, y: center.y },
    center,
    held_by: :bracket(stop.bracket),
  }
}

// Chooses the rails' position: as near the center as the shim limits allow, and then as far forward
// as the job's `sill_gap` calls for. The claims on `fit` give the rule, and fit_rules.stet has its
// finer points and the harms that it rules out.
import ./centering { Envelope }
import ./geometry { Position }
import ./jobs { Job }
import ./lengths { Length }
import ./rules {
  count_misfits, is_as_roomy, is_shimmable, keeps_shim_limits, measures_every_wall,
  measures_side_walls,
}
import ./shimming { Travel }
import ./sills { Advance }
import ./sizing
import ./specials { Specials }
import ./surveys { Reading, Spot }

pub data Fit {
  outcome: Outcome,
  center: Position,      // where the car would go with no shim limits and no `sill_gap`
  has_every_wall: Bool,  // false if some wall has no reading at all
}

// Whether any position keeps every measured bracket within the shim limits.
pub type Outcome = found(Placement) | blocked(Cause)

pub data Placement {
  position: Position,
  held_by: Holder? = none,   // what keeps the car to the left or the right of the center
  advance: Advance? = none,  // the move that brought it in front of the center
}

// With one depth, it's one bracket's shims. With `depths`, no one bracket need be to blame.
pub type Holder = bracket(Spot) | sizes

// A job with one depth has stops that are the wrong way around. One with `depths` needs special
// brackets, which can't be chosen if the left or the right wall has no reading.
pub type Cause = stops(Travel) | specials(Specials?)

pub fn fit(job: Job, readings: [Reading]) -> Fit {
  // Of the positions within the shim limits, the roomiest is found, if there are any.
  claim match result.outcome {
    :found(placement) => keeps_shim_limits(job, readings, placement.position)
      and every other: Position {
        if keeps_shim_limits(job, readings, other) {
          is_as_roomy(job, readings, placement.before_advance(), other)
        }
      }
    :blocked(_) => every car: Position { not keeps_shim_limits(job, readings, car) }
  }

  claim result.has_every_wall == measures_every_wall(readings)

  envelope = centering.envelope(job, readings)
  has_every_wall = envelope.has_every_wall()
  var outcome = match job.brackets.depth {
    some(depth) => place_one_depth(job, depth, readings, envelope)
    none => place_sizes(job, readings, envelope)
  }

  if has_every_wall and outcome is :found(placement) {
    outcome = :found(bring_forward(job, readings, placement))
  }

  Fit { outcome, center: envelope.center(), has_every_wall }
}

// Where the rails are to go. A position that was found without some wall is no place for them, and
// only serves to measure shortfalls from.
pub fn Fit.chosen(self) -> Placement? {
  if @has_every_wall and @outcome is :found(placement) { placement } else { none }
}

// Where clearances are measured from. A bulge often breaks the shim limits as well as a gap, and
// the tight floor still has to be named, so a conflict is judged at its center.
pub fn Fit.judged_position(self) -> Position {
  match @outcome {
    :found(placement) => placement.position
    :blocked(_) => @center
  }
}

// Where the car would be if the job had no `sill_gap`.
pub spec fn Placement.before_advance(self) -> Position {
  Position { x: @position.x, y: @position.y + (@advance?.distance else 0) }
}

fn place_one_depth(job: Job, depth: Length, readings: [Reading], envelope: Envelope) -> Outcome {
  proved require job.brackets.depth == depth
  claim is_outcome(result, job, readings, envelope)

  center = envelope.center()
  match shimming.travel(job, depth, readings) {
    some(travel) if travel.is_empty() => :blocked(:stops(travel))
    some(travel) => :found(place_within(travel, center))
    none => :found(Placement { position: center })
  }
}

fn place_sizes(job: Job, readings: [Reading], envelope: Envelope) -> Outcome {
  proved require job.brackets.depths is not none, envelope == centering.envelope(job, readings)
  claim is_outcome(result, job, readings, envelope)

  center = envelope.center()
  choices = sizing.choices(job, readings, envelope)
  best = sizing.best_fit(choices)
  prove every choice in choices {
    choice.misfits == count_misfits(job, readings, Position { x: choice.x, y: center.y })
  }

  prove every car: Position {
    keeps_shim_limits(job, readings, car) == (count_misfits(job, readings, car) == 0)
  }

  prove every car: Position {
    if keeps_shim_limits(job, readings, car) {
      best is some(found) and envelope.prefers(found, car.x)
    }
  }

  x = best else {
    if not envelope.has_side_walls() { return :blocked(:specials(none)) }
    return :blocked(:specials(specials.find(job, readings, choices, envelope)))
  }

  held_by: Holder? = if x == center.x { none } else { :sizes }
  :found(Placement { position: Position { x, y: center.y }, held_by })
}

// The tightest clearance only shrinks on the way out from the center, so the nearer stop is best.
fn place_within(travel: Travel, center: Position) -> Placement {
  stop = if center.x < travel.leftmost.x {
    travel.leftmost
  } else if center.x > travel.rightmost.x {
    travel.rightmost
  } else {
    return Placement { position: center }
  }

  Placement { position: Position { x: stop.x, y: center.y }, held_by: :bracket(stop.bracket) }
}

fn bring_forward(job: Job, readings: [Reading], placement: Placement) -> Placement {
  from = placement.position
  advance = sills.advance(job, readings, from) else return placement
  Placement { ..placement, position: Position { x: from.x, y: from.y - advance.distance }, advance }
}

// Whether a position is found if any keeps the shim limits, and is preferred to all that do.
spec fn is_outcome(outcome: Outcome, job: Job, readings: [Reading], envelope: Envelope) -> Bool {
  match outcome {
    :found(placement) => placement.advance is none
      and names_holder(placement, envelope.center(), job, readings)
      and keeps_shim_limits(job, readings, placement.position)
      and every other: Position {
        if keeps_shim_limits(job, readings, other) {
          envelope.prefers(placement.position.x, other.x)
        }
      }
    :blocked(cause) => is_cause(cause, job, readings)
      and every car: Position { not keeps_shim_limits(job, readings, car) }
  }
}

pub spec fn is_cause(cause: Cause, job: Job, readings: [Reading]) -> Bool {
  match cause {
    // These name the two brackets that disagree most, and are that far apart.
    :stops(travel) => job.brackets.depths is none
      and shimming.names_stops(travel, job, readings)
      and travel.leftmost.x > travel.rightmost.x
    :specials(none) => job.brackets.depths is not none and not measures_side_walls(readings)
    :specials(some(found)) => job.brackets.depths is not none
      and measures_side_walls(readings)
      and specials.names_misfits(found.brackets, job, readings, found.position)
      and specials.is_best(found, job, readings, centering.envelope(job, readings))
  }
}

// A bracket that's said to hold the rails off center couldn't be shimmed any nearer to it.
pub spec fn names_holder(
  placement: Placement,
  center: Position,
  job: Job,
  readings: [Reading],
) -> Bool {
  position = placement.before_advance()
  position.y == center.y and match placement.held_by {
    none => position.x == center.x
    some(:sizes) => position.x != center.x and job.brackets.depths is not none
    some(:bracket(spot)) => position.x != center.x
      and job.brackets.depths is none
      and any named in readings {
        named.spot == spot and every car: Position {
          if center.x <= car.x < position.x or position.x < car.x <= center.x {
            not is_shimmable(job, named, car)
          }
        }
      }
  }
}

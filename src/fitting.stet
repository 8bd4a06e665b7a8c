// Chooses the rails' position: as near the center as the shim limits allow.
import ./centering
import ./geometry { Position }
import ./jobs { Job, Side }
import ./lengths { Mm }
import ./rules { keeps_shim_limits, leaves }
import ./shimming { Travel }
import ./surveys { Reading, Spot }

// Where a case has a `center`, that is where the car would go if shims were no object.
pub type Fit =
  | placed(Placement)
  | no_position(Conflict)
  | unmeasured  // some wall has no reading at all

// `held_by` is the bracket whose shims keep the car from the center, if one does.
pub data Placement { position: Position, center: Position, held_by: Spot? = none }

pub data Conflict { travel: Travel, center: Position }

pub fn fit(job: Job, readings: [Reading]) -> Fit {
  claim match result {
    :placed(placement) => keeps_shim_limits(job, readings, placement.position)
      and every other: Position, amount: Mm {
        if keeps_shim_limits(job, readings, other) and leaves(job, readings, other, amount) {
          leaves(job, readings, placement.position, amount)
        }
      }
    :no_position(_) => every car: Position { not keeps_shim_limits(job, readings, car) }
    :unmeasured => any side: Side {
      every reading in readings { reading.spot.side != side }
    }
  }

  envelope = centering.envelope(job, readings) else return :unmeasured
  center = envelope.center()
  travel =
    shimming.travel(job, readings) else return :placed(Placement { position: center, center })
  if travel.is_empty() { return :no_position(Conflict { travel, center }) }

  // The tightest clearance only shrinks on the way out from the center, so the nearer stop is best.
  stop = if center.x < travel.leftmost.x {
    travel.leftmost
  } else if center.x > travel.rightmost.x {
    travel.rightmost
  } else {
    return :placed(Placement { position: center, center })
  }

  :placed(Placement {
    position: Position { x: stop.x, y: center.y },
    center,
    held_by: stop.bracket,
  })
}

// Where clearances are measured from. A bulge often breaks the shim limits as well as a gap, and
// the tight floor still has to be named, so a conflict is judged at its center.
pub fn Fit.judged_position(self) -> Position? {
  match self {
    :placed(placement) => placement.position
    :no_position(conflict) => conflict.center
    :unmeasured => none
  }
}

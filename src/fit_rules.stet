// What else is proved of `fitting.fit`, beside the rule that it states itself.
import ./centering
import ./fitting { fit }
import ./geometry { Position }
import ./jobs { Job }
import ./lengths { Mm }
import ./rules {
  Axis, count_misfits, is_as_roomy, keeps_shim_limits, leaves_on, measures_every_wall, room,
}
import ./sills
import ./surveys { Reading }

// The rails are given a place exactly when every wall has a reading and some position suits them.
pub proof fn position_is_chosen_when_possible(job: Job, readings: [Reading]) {
  claim if fit(job, readings) returns fitted {
    match fitted.chosen() {
      some(placement) => measures_every_wall(readings) and fitted.outcome == :found(placement)
      none => not measures_every_wall(readings)
        or every car: Position { not keeps_shim_limits(job, readings, car) }
    }
  }
}

// With the shim limits set aside, no position is better than the center.
pub proof fn center_is_roomiest(job: Job, readings: [Reading]) {
  claim if fit(job, readings) returns fitted {
    every other: Position { is_as_roomy(job, readings, fitted.center, other) }
  }
}

// Of two positions with as much to spare from left to right, the one further left is chosen.
pub proof fn ties_go_left(job: Job, readings: [Reading]) {
  claim if fit(job, readings) returns fitted and fitted.chosen() is some(placement) {
    every other: Position {
      if keeps_shim_limits(job, readings, other) {
        centering.envelope(job, readings).prefers(placement.position.x, other.x)
      }
    }
  }
}

// From the roomiest position, the car goes straight forward, and only for a `sill_gap`.
pub proof fn only_sill_gap_moves_the_car(job: Job, readings: [Reading]) {
  claim if fit(job, readings) returns fitted and fitted.chosen() is some(placement) {
    sills.is_advance(placement.advance, job, readings, placement.before_advance())
      and (if job.sill_gap is none { placement.position == placement.before_advance() })
  }
}

// Whatever is said to block the rails, or to hold them off center, really does.
pub proof fn obstacles_are_named(job: Job, readings: [Reading]) {
  claim if fit(job, readings) returns fitted and fitted.outcome is :blocked(cause) {
    fitting.is_cause(cause, job, readings)
  }

  claim if fit(job, readings) returns fitted and fitted.chosen() is some(placement) {
    fitting.names_holder(placement, fitted.center, job, readings)
  }
}

// The harm: for the sake of the sill, a wall is made too tight, or tighter than it already was.
pub proof fn advance_adds_no_shortfall(job: Job, readings: [Reading]) {
  claim if fit(job, readings) returns fitted and fitted.chosen() is some(placement) {
    every reading in readings {
      room(job, reading, placement.position)
        >= min(room(job, reading, placement.before_advance()), 0)
    }
  }
}

// The harm: a wall is cut back by more than another position would have needed. It goes by each
// axis, so that a needless cut can't hide behind a worse shortfall on the other one.
pub proof fn shortfalls_are_least(job: Job, readings: [Reading]) {
  claim if fit(job, readings) returns fitted {
    every axis: Axis, other: Position, amount: Mm {
      if amount <= 0
          and leaves_on(axis, job, readings, other, amount)
          and (fitted.outcome is :blocked(_) or keeps_shim_limits(job, readings, other)) {
        leaves_on(axis, job, readings, fitted.judged_position(), amount)
      }
    }
  }
}

// The harm: more brackets are specially made than were needed, or they leave the car too tight.
pub proof fn specials_are_fewest(job: Job, readings: [Reading]) {
  claim if fit(job, readings) returns fitted
      and fitted.outcome is :blocked(:specials(some(found))) {
    every other: Position {
      if leaves_on(:left_right, job, readings, other, 0) {
        found.brackets.size <= count_misfits(job, readings, other)
          and leaves_on(:left_right, job, readings, found.position, 0)
      }
    }
  }
}

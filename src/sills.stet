// Works out how far to bring the car toward the landings, for the job's `sill_gap`.
import ./geometry { Position }
import ./jobs { Job }
import ./lengths { Mm }
import ./rules { front_gap, is_widest_front_gap, misses_sill_gap, room }
import ./surveys { Reading, Spot }

// A move straight forward, and the widest front gap that's left after it.
pub data Advance { distance: Mm, widest_gap: Mm }

// The widest front gap, where that's over the `sill_gap` that was wanted.
pub data Miss { spot: Spot, gap: Mm, wanted: Mm }

// Returns none if the car stays where it is. `sill_gap` is a preference and `gaps.front` is a
// requirement, so the car stops short if the nearest front reading runs out of room first.
pub fn advance(job: Job, readings: [Reading], from: Position) -> Advance? {
  claim is_advance(result, job, readings, from)

  sill_gap = try job.sill_gap
  front = readings.filter(reading => reading.spot.side == :front)
  gaps = front.map(reading => geometry.clearance(job, reading, from))
  (narrowest, widest) = (try gaps.min(), try gaps.max())
  distance = min(widest - sill_gap, narrowest - job.gaps.front)
  if distance > 0 { Advance { distance, widest_gap: widest - distance } } else { none }
}

// Of readings with equal gaps, the first is taken.
pub fn miss(job: Job, readings: [Reading], position: Position) -> Miss? {
  claim is_miss(result, job, readings, position)

  wanted = try job.sill_gap
  front = readings.filter(reading => reading.spot.side == :front)
  widest = try front.max_by(reading => geometry.clearance(job, reading, position))
  gap = geometry.clearance(job, widest, position)
  if gap > wanted { Miss { spot: widest.spot, gap, wanted } } else { none }
}

// Whether there's a miss exactly when a front gap is over `sill_gap`, and it names the widest.
pub spec fn is_miss(missed: Miss?, job: Job, readings: [Reading], car: Position) -> Bool {
  found = missed else return not misses_sill_gap(job, readings, car)
  misses_sill_gap(job, readings, car)
    and job.sill_gap == found.wanted
    and found.spot.side == :front
    and is_widest_front_gap(found.gap, readings, car)
    and any named in readings {
      named.spot == found.spot and front_gap(named, car) == found.gap
    }
}

// Whether the car moves as far as it has to and can, and no further.
pub spec fn is_advance(move: Advance?, job: Job, readings: [Reading], from: Position) -> Bool {
  found = move else return is_settled(job, readings, from)
  to = Position { x: from.x, y: from.y - found.distance }
  found.distance > 0
    and is_settled(job, readings, to)
    and is_widest_front_gap(found.widest_gap, readings, to)
    and job.sill_gap is some(sill_gap)
    and found.widest_gap >= sill_gap
    and every reading in readings {
      if reading.spot.side == :front { room(job, reading, to) >= 0 }
    }
}

// Whether no front gap is over `sill_gap`, or else some front reading has nothing left to spare.
spec fn is_settled(job: Job, readings: [Reading], car: Position) -> Bool {
  if job.sill_gap is some(sill_gap) {
    (every reading in readings {
      if reading.spot.side == :front { front_gap(reading, car) <= sill_gap }
    }) or any reading in readings { reading.spot.side == :front and room(job, reading, car) <= 0 }
  }
}

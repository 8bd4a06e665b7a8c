// Works out how far to bring the car toward the landings, for the job's `sill_gap`.
import ./geometry { Position }
import ./jobs { Job }
import ./lengths { Mm }
import ./surveys { Reading }

// A move straight forward, and the widest front gap that's left after it.
pub data Advance { distance: Mm, widest_gap: Mm }

// Returns none if the car stays where it is. `sill_gap` is a preference and `gaps.front` is a
// requirement, so the car stops short if the nearest front reading runs out of room first.
pub fn advance(job: Job, readings: [Reading], from: Position) -> Advance? {
  sill_gap = try job.sill_gap
  front = readings.filter(reading => reading.spot.side == :front)
  gaps = front.map(reading => geometry.clearance(job, reading, from))
  (narrowest, widest) = (try gaps.min(), try gaps.max())
  distance = min(widest - sill_gap, narrowest - job.gaps.front)
  if distance > 0 { Advance { distance, widest_gap: widest - distance } } else { none }
}

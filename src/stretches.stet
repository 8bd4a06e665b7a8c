// Finds where stretches of a line overlap most, without trying every point against every stretch.
import ./lengths { Mm }

// Both ends are part of it.
pub data Stretch { from: Mm, to: Mm } where from <= to

// A point, and the number of stretches that it's in.
pub data Tally { at: Mm, count: Int }

// Returns the only points that are worth trying, for one that's in many stretches and near the
// center. Any other could move toward the center, as far as one of these, and leave no stretch.
pub fn candidates(stretches: [Stretch], center: Mm) -> List<Tally> {
  starts = stretches.map(stretch => stretch.from).sorted()
  ends = stretches.map(stretch => stretch.to).sorted()

  var points: List<Mm> = [center]
  points.append(ends.filter(end => end < center))
  points.append(starts.filter(start => start > center))
  points.map(at => Tally { at, count: count_at(starts, ends, at) })
}

// A point is in the stretches that have started, apart from those that have already ended.
fn count_at(starts: [Mm], ends: [Mm], at: Mm) -> Int {
  starts.partition_point(start => start <= at) - ends.partition_point(end => end < at)
}

// Finds where stretches of a line overlap most, without trying every point against every stretch.
import ./lengths { Mm }

// Both ends are part of it.
pub data Stretch { from: Mm, to: Mm } where from <= to

// A point, and the number of stretches that it's in.
pub data Tally { at: Mm, count: Int }

pub spec fn Stretch.has(self, at: Mm) -> Bool { @from <= at <= @to }

pub spec fn overlap(stretches: [Stretch], at: Mm) -> Int {
  stretches.count(stretch => stretch.has(at))
}

pub spec fn is_between(at: Mm, one: Mm, other: Mm) -> Bool {
  one <= at <= other or other <= at <= one
}

// Returns the only points that are worth trying, for one that's in many stretches and near the
// center. Any other could move toward the center, as far as one of these, and leave no stretch.
pub fn candidates(stretches: [Stretch], center: Mm) -> List<Tally> {
  claim every tally in result { tally.count == overlap(stretches, tally.at) }
  claim every at: Mm {
    any tally in result {
      is_between(tally.at, at, center) and tally.count >= overlap(stretches, at)
    }
  }

  starts = stretches.map(stretch => stretch.from).sorted()
  ends = stretches.map(stretch => stretch.to).sorted()

  var points: List<Mm> = [center]
  points.append(ends.filter(end => end < center))
  points.append(starts.filter(start => start > center))
  prove every at: Mm { points.has(slide(stretches, at, center)) }
  prove every at: Mm {
    overlap(stretches, slide(stretches, at, center)) >= overlap(stretches, at)
  } by {
    covers_more(stretches, at, slide(stretches, at, center))
  }

  prove every at: Mm {
    starts.count(start => start <= at) - ends.count(end => end < at) == overlap(stretches, at)
  } by {
    started_less_ended(stretches, at)
  }

  points.map(at => Tally { at, count: count_at(starts, ends, at) })
}

// A point is in the stretches that have started, apart from those that have already ended.
fn count_at(starts: [Mm], ends: [Mm], at: Mm) -> Int {
  proved require starts.is_sorted(), ends.is_sorted()
  claim result == starts.count(start => start <= at) - ends.count(end => end < at)

  starts.partition_point(start => start <= at) - ends.partition_point(end => end < at)
}

// Where a point stops if it moves toward the center, and may leave no stretch that it's in.
spec fn slide(stretches: [Stretch], at: Mm, center: Mm) -> Mm {
  claim is_between(result, at, center)
  claim every stretch in stretches {
    if stretch.has(at) { stretch.has(result) }
  }

  claim result == center or any stretch in stretches {
    if result < center { result == stretch.to } else { result == stretch.from }
  }

  last = stretches.last() else return center
  before = slide(stretches[..stretches.size - 1], at, center)
  if last.has(at) { max(last.from, min(before, last.to)) } else { before }
}

proof fn covers_more(stretches: [Stretch], at: Mm, other: Mm) {
  require every stretch in stretches {
    if stretch.has(at) { stretch.has(other) }
  }

  claim overlap(stretches, other) >= overlap(stretches, at)
}

proof fn started_less_ended(stretches: [Stretch], at: Mm) {
  claim overlap(stretches, at)
    == stretches.count(stretch => stretch.from <= at) - stretches.count(stretch => stretch.to < at)
}

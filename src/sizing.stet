// Finds the positions that suit a job with several sizes of bracket.
//
// Sizes may be too far apart for shims to bridge, so one bracket allows the rails several separate
// stretches, and the positions that suit them all needn't be next to each other.
import ./centering { Envelope }
import ./geometry { Position }
import ./jobs { Job }
import ./lengths { Length, Mm }
import ./rules { count_misfits, is_shimmable, space_behind }
import ./stretches { Stretch, overlap }
import ./surveys { Reading }

// An x for the car, how many measured brackets no size fits there, and what it has to spare from
// left to right.
pub data Choice { x: Mm, misfits: Int, spare: Mm }

// Every x that's left out is matched by one of these that's nearer the center.
pub fn choices(job: Job, readings: [Reading], envelope: Envelope) -> List<Choice> {
  claim are_choices(result, job, readings, envelope)

  brackets = readings.filter(reading => geometry.has_bracket(job, reading.spot))
  fills = fillable(job)

  // One bracket's stretches don't overlap, so a count of stretches is a count of brackets.
  var allowed = List<Stretch>()
  for index, bracket in brackets {
    invariant every car: Position {
      overlap(allowed, car.x) == index - count_misfits(job, brackets[..index], car)
    }

    prove every car: Position {
      overlap(fills, space_behind(job, bracket, 0, car)) == Int(is_shimmable(job, bracket, car))
    }

    allowed.append(allowed_by(job, bracket, fills))
  }

  prove every car: Position {
    brackets.size - overlap(allowed, car.x) == count_misfits(job, readings, car)
  }

  stretches.candidates(allowed, envelope.center().x).map(tally => Choice {
    x: tally.at,
    misfits: brackets.size - tally.count,
    spare: envelope.spare_across(tally.at),
  })
}

// Whether each choice is described truly, and every position has one that's as good in every way.
pub spec fn are_choices(
  choices: [Choice],
  job: Job,
  readings: [Reading],
  envelope: Envelope,
) -> Bool {
  (every choice in choices {
    choice.spare == envelope.spare_at(choice.x) and every car: Position {
      if car.x == choice.x { choice.misfits == count_misfits(job, readings, car) }
    }
  })
    and every car: Position {
      any choice in choices {
        choice.misfits <= count_misfits(job, readings, car) and envelope.prefers(choice.x, car.x)
      }
    }
}

// The x with the most to spare at which some size fits every bracket, and of two, the left one.
pub fn best_fit(choices: [Choice]) -> Mm? {
  claim match result {
    some(x) => any best in choices {
      best.x == x and best.misfits == 0 and every other in choices {
        if other.misfits == 0 {
          best.spare > other.spare or (best.spare == other.spare and x <= other.x)
        }
      }
    }
    none => every choice in choices { choice.misfits != 0 }
  }

  fitting = choices.filter(choice => choice.misfits == 0)
  fitting.min_by(choice => (-choice.spare, choice.x))?.x
}

// The distances that some size can fill with its shims, as stretches that don't overlap.
fn fillable(job: Job) -> List<Stretch> {
  claim every fill: Mm {
    overlap(result, fill) == Int(can_fill(job, job.brackets.sizes(), fill))
  }

  var fills = List<Stretch>()
  sizes = job.brackets.sizes().sorted()
  for index, depth in sizes {
    invariant if index > 0 { fills[index - 1].to == sizes[index - 1] + job.shims.max }
    invariant every fill: Mm {
      overlap(fills, fill) == Int(can_fill(job, sizes[..index], fill))
    }

    least = depth + job.shims.min
    from = if fills.last() is some(last) { max(least, last.to + 0.1) } else { least }
    fills.push(Stretch { from, to: depth + job.shims.max })
  }

  fills
}

spec fn can_fill(job: Job, sizes: [Length], fill: Mm) -> Bool {
  any size in sizes { job.shims.min <= fill - size <= job.shims.max }
}

// The stretches of x that one bracket allows. Moving right leaves more to fill at a left bracket,
// and less at a right one.
fn allowed_by(job: Job, bracket: Reading, fills: [Stretch]) -> List<Stretch> {
  claim every car: Position {
    overlap(result, car.x) == overlap(fills, space_behind(job, bracket, 0, car))
  }

  at_origin = geometry.to_fill(job, bracket, geometry.origin)
  fills.map(fill => if bracket.spot.side == :left {
    Stretch { from: fill.from - at_origin, to: fill.to - at_origin }
  } else {
    Stretch { from: at_origin - fill.to, to: at_origin - fill.from }
  })
}

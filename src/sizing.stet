// Finds the positions that suit a job with several sizes of bracket.
//
// Sizes may be too far apart for shims to bridge, so one bracket allows the rails several separate
// stretches, and the positions that suit them all needn't be next to each other.
import ./centering { Envelope }
import ./geometry
import ./jobs { Job }
import ./lengths { Mm }
import ./stretches { Stretch }
import ./surveys { Reading }

// An x for the car, how many measured brackets no size fits there, and what it has to spare from
// left to right.
pub data Choice { x: Mm, misfits: Int, spare: Mm }

// Every x that's left out is matched by one of these that's nearer the center.
pub fn choices(job: Job, readings: [Reading], envelope: Envelope) -> List<Choice> {
  brackets = readings.filter(reading => geometry.has_bracket(job, reading.spot))
  fills = fillable(job)

  // One bracket's stretches don't overlap, so a count of stretches is a count of brackets.
  allowed = brackets.flat_map(bracket => allowed_by(job, bracket, fills))
  stretches.candidates(allowed, envelope.center().x).map(tally => Choice {
    x: tally.at,
    misfits: brackets.size - tally.count,
    spare: envelope.spare_across(tally.at),
  })
}

// The x with the most to spare at which some size fits every bracket, and of two, the left one.
pub fn best_fit(choices: [Choice]) -> Mm? {
  fitting = choices.filter(choice => choice.misfits == 0)
  fitting.min_by(choice => (-choice.spare, choice.x))?.x
}

// The distances that some size can fill with its shims, as stretches that don't overlap.
fn fillable(job: Job) -> List<Stretch> {
  var fills = List<Stretch>()
  for depth in job.brackets.sizes().sorted() {
    least = depth + job.shims.min
    from = if fills.last() is some(last) { max(least, last.to + 0.1) } else { least }
    fills.push(Stretch { from, to: depth + job.shims.max })
  }

  fills
}

// The stretches of x that one bracket allows. Moving right leaves more to fill at a left bracket,
// and less at a right one.
fn allowed_by(job: Job, bracket: Reading, fills: [Stretch]) -> List<Stretch> {
  at_origin = geometry.to_fill(job, bracket, geometry.origin)
  fills.map(fill => if bracket.spot.side == :left {
    Stretch { from: fill.from - at_origin, to: fill.to - at_origin }
  } else {
    Stretch { from: at_origin - fill.to, to: at_origin - fill.from }
  })
}

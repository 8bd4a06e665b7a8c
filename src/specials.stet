// Finds the fewest brackets to have specially made, when no position suits the job's sizes.
import ./geometry { Position }
import ./jobs { Job }
import ./lengths { Mm }
import ./mounting
import ./sizing { Choice }
import ./surveys { Reading, Spot }

// `to_fill` is from the rail's back to the wall, and may be negative.
pub data Special { spot: Spot, to_fill: Mm }

// The brackets that no size fits at a position, in the job's order of floors and left first.
pub data Specials { position: Position, brackets: List<Special> }

// If the shaft is too narrow for any choice to keep the gaps, the center stands in.
pub fn find(job: Job, readings: [Reading], choices: [Choice], center: Position) -> Specials {
  with_gaps = choices.filter(choice => choice.spare >= 0)
  best = with_gaps.min_by(choice => (choice.misfits, -choice.spare, choice.x))
  position = Position { x: best?.x else center.x, y: center.y }
  Specials { position, brackets: misfits_at(job, readings, position) }
}

fn misfits_at(job: Job, readings: [Reading], position: Position) -> List<Special> {
  var floor_numbers = Map<Text, Int>()
  for number, floor in job.floors { floor_numbers[floor] = number }

  readings
    .filter(reading => is_misfit(job, reading, position))
    .sorted_by(reading => (floor_numbers[reading.spot.floor], reading.spot.side != :left))
    .map(reading => Special {
      spot: reading.spot,
      to_fill: geometry.to_fill(job, reading, position),
    })
}

fn is_misfit(job: Job, reading: Reading, position: Position) -> Bool {
  geometry.has_bracket(job, reading.spot) and mounting.size_for(job, reading, position) is none
}

// Finds the fewest brackets to have specially made, when no position suits the job's sizes.
import ./centering { Envelope }
import ./geometry { Position }
import ./jobs { Job, Name }
import ./lengths { Mm }
import ./mounting
import ./rules { count_misfits, is_shimmable, space_behind }
import ./sizing { Choice }
import ./surveys { Reading, Spot }

// `to_fill` is from the rail's back to the wall, and may be negative.
pub data Special { spot: Spot, to_fill: Mm }

// The brackets that no size fits at a position, in the job's order of floors and left first.
pub data Specials { position: Position, brackets: List<Special> }

// If the shaft is too narrow for any choice to keep the gaps, the center stands in.
pub fn find(job: Job, readings: [Reading], choices: [Choice], envelope: Envelope) -> Specials {
  proved require envelope.has_side_walls(), sizing.are_choices(choices, job, readings, envelope)
  claim names_misfits(result.brackets, job, readings, result.position)
  claim is_best(result, job, readings, envelope)

  center = envelope.center()
  with_gaps = choices.filter(choice => choice.spare >= 0)
  best = with_gaps.min_by(choice => (choice.misfits, -choice.spare, choice.x))
  position = Position { x: best?.x else center.x, y: center.y }
  Specials { position, brackets: misfits_at(job, readings, position) }
}

// Whether the list has each bracket that no size fits, with what it has to fill, and nothing else.
pub spec fn names_misfits(list: [Special], job: Job, readings: [Reading], car: Position) -> Bool {
  list.size == count_misfits(job, readings, car)
    and (every reading in readings {
      if not is_shimmable(job, reading, car) {
        any special in list { is_special(special, job, reading, car) }
      }
    })
    and every special in list {
      any reading in readings {
        not is_shimmable(job, reading, car) and is_special(special, job, reading, car)
      }
    }
}

spec fn is_special(special: Special, job: Job, bracket: Reading, car: Position) -> Bool {
  special.spot == bracket.spot and special.to_fill == space_behind(job, bracket, 0, car)
}

// Whether the position keeps the left and right gaps if any does, and no other that does needs
// fewer specials, or as few and is to be preferred.
pub spec fn is_best(found: Specials, job: Job, readings: [Reading], envelope: Envelope) -> Bool {
  x = found.position.x
  every other: Position {
    if envelope.spare_at(x) < 0 {
      envelope.spare_at(other.x) < 0 and envelope.prefers(x, other.x)
    } else if envelope.spare_at(other.x) >= 0 {
      needed = count_misfits(job, readings, other)
      found.brackets.size < needed
        or (found.brackets.size == needed and envelope.prefers(x, other.x))
    }
  }
}

fn misfits_at(job: Job, readings: [Reading], position: Position) -> List<Special> {
  claim names_misfits(result, job, readings, position)

  numbers = number_floors(job)
  misfits = readings.filter(reading => is_misfit(job, reading, position))
  prove misfits.size == count_misfits(job, readings, position) by {
    count_same(
      readings,
      reading => is_misfit(job, reading, position),
      reading => not is_shimmable(job, reading, position),
    )
  }

  misfits
    .sorted_by(reading => (numbers[reading.spot.floor], reading.spot.side != :left))
    .map(reading => Special {
      spot: reading.spot,
      to_fill: geometry.to_fill(job, reading, position),
    })
}

fn number_floors(job: Job) -> Map<Name, Int> {
  var numbers = Map<Name, Int>()
  for number, floor in job.floors { numbers[floor] = number }
  numbers
}

fn is_misfit(job: Job, reading: Reading, position: Position) -> Bool {
  claim result == not is_shimmable(job, reading, position)

  geometry.has_bracket(job, reading.spot) and mounting.size_for(job, reading, position) is none
}

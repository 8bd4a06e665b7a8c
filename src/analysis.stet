// Judges a survey, and finds all that its report will say. A new finding goes in the Analysis, or
// in its Installation if it needs a rail position. report.stet only puts findings into words.
import ./fit_rules
import ./fitting { Fit }
import ./geometry { Position }
import ./installations { Installation }
import ./jobs { Job, Side }
import ./lengths { Mm }
import ./pinches { Pinch }
import ./rules { is_shimmable, leaves, leaves_on, room, works }
import ./surveys { Reading, Sheet, Spot, Survey }

// A survey with missing readings still fails if those that were taken leave no position that works,
// since more readings can only rule out more positions.
pub type Verdict = passed | failed | incomplete

pub data Shortfall { spot: Spot, amount: Mm }

// The shortfalls are those at `fit.judged_position()`, worst first.
pub data Analysis {
  survey: Survey,
  fit: Fit,
  pinches: List<Pinch>,
  shortfalls: List<Shortfall>,
  blames_brackets: Bool,        // for a side wall that's too tight
  installation: Installation?,  // none unless a position was chosen
  verdict: Verdict,
}

pub fn analyze(job: Job, sheet: Sheet) -> Analysis {
  claim result.survey == surveys.collate(job, sheet)
  claim result.fit == fitting.fit(job, result.survey.readings)
  claim result.pinches == pinches.find(job, result.survey.readings, result.fit.judged_position())
  claim match result.fit.chosen() {
    some(placement) =>
      result.installation == installations.plan(job, result.survey.readings, placement)
    none => result.installation is none
  }

  // A pass means that every reading was taken, and is within every limit at the chosen position.
  claim if result.verdict == :passed {
    result.fit.chosen() is some(placement) and every spot: Spot {
      if surveys.is_required(job, spot) {
        sheet.get(spot) is some(distance)
          and room(job, Reading { spot, distance }, placement.position) >= 0
          and is_shimmable(job, Reading { spot, distance }, placement.position)
      }
    }
  }

  // The harm: a car is sent past a wall that nobody measured.
  claim if result.verdict == :passed {
    every floor in job.floors, side: Side {
      any spot, _ in sheet { spot.floor == floor and spot.side == side }
    }
  }

  // The harm: a shaft is condemned although the car would have fitted.
  claim every car: Position {
    if works(job, result.survey.readings, car) {
      result.verdict == if result.survey.missing.is_empty() { :passed } else { :incomplete }
    }
  }

  // The harm: a surveyor is sent back for more readings of a shaft that can't pass, whatever they
  // show. With the claim above, a survey fails exactly when no position works for those it has.
  claim if result.verdict != :failed {
    works(job, result.survey.readings, result.fit.judged_position())
  }

  claim lists_shortfalls(
    result.shortfalls,
    job,
    result.survey.readings,
    result.fit.judged_position(),
  )

  claim is_worst_first(result.shortfalls)

  // The harm: every place that's named is cut back, and the shaft is still too small.
  claim every first in result.survey.readings, second in result.survey.readings {
    if pinches.faces(first, second) and pinches.shortage(job, first, second) > 0 {
      result.names(first) and result.names(second)
    }
  }

  // The harm: a side wall is cut back although the car would have fitted between the walls as they
  // are, or other brackets are tried where it can't.
  claim result.blames_brackets
    == (result.fit.chosen() is some(placement)
      and not leaves_on(:left_right, job, result.survey.readings, placement.position, 0)
      and any car: Position { leaves_on(:left_right, job, result.survey.readings, car, 0) })

  survey = surveys.collate(job, sheet)

  // With nothing missing, every wall has a reading.
  prove every floor in job.floors, side: Side {
    if survey.missing.is_empty() {
      any reading in survey.readings {
        reading.spot.floor == floor and reading.spot.side == side and sheet.has(reading.spot)
      }
    }
  } by {
    surveys.wall_is_required(job, floor, side)
  }

  fit = fitting.fit(job, survey.readings)
  prove if survey.missing.is_empty() { fit.has_every_wall }
  shortfalls = find_shortfalls(job, survey.readings, fit.judged_position())

  // If any position works, so does the one that's judged.
  proof fit_rules.shortfalls_are_least(job, survey.readings)
  prove every car: Position {
    if works(job, survey.readings, car) { shortfalls.is_empty() and fit.outcome is :found(_) }
  }

  verdict: Verdict = if fit.outcome is :blocked(_) or not shortfalls.is_empty() {
    :failed
  } else if survey.missing.is_empty() {
    :passed
  } else {
    :incomplete
  }

  // Without these two steps, the claims on a pass and on the blame need a long search.
  prove every spot, distance in sheet {
    if verdict == :passed and surveys.is_required(job, spot) {
      survey.readings.has(Reading { spot, distance })
        and room(job, Reading { spot, distance }, fit.judged_position()) >= 0
        and is_shimmable(job, Reading { spot, distance }, fit.judged_position())
    }
  }

  prove every car: Position {
    if leaves_on(:left_right, job, survey.readings, car, 0) {
      leaves_on(:left_right, job, survey.readings, fit.center, 0)
    }
  } by {
    fit_rules.center_is_roomiest(job, survey.readings)
  }

  blames_brackets = are_brackets_to_blame(job, survey.readings, fit)
  too_small = pinches.find(job, survey.readings, fit.judged_position())
  installation = fit.chosen().map(placement => installations.plan(job, survey.readings, placement))
  Analysis { survey, fit, pinches: too_small, shortfalls, blames_brackets, installation, verdict }
}

// Whether the chosen position lacks a left or right gap, although the center has them all.
fn are_brackets_to_blame(job: Job, readings: [Reading], fit: Fit) -> Bool {
  fit.chosen() is some(placement)
    and not keeps_side_gaps(job, readings, placement.position)
    and keeps_side_gaps(job, readings, fit.center)
}

fn keeps_side_gaps(job: Job, readings: [Reading], position: Position) -> Bool {
  claim result == leaves_on(:left_right, job, readings, position, 0)

  readings.all(reading => {
    reading.spot.side is :front | :back or geometry.spare(job, reading, position) >= 0
  })
}

spec fn Analysis.names(self, reading: Reading) -> Bool {
  (any item in @shortfalls { item.spot == reading.spot })
    or any pinch in @pinches { pinch.first == reading or pinch.second == reading }
}

// Whether the list has each reading that's too tight, with the right amount, and nothing else.
spec fn lists_shortfalls(list: [Shortfall], job: Job, readings: [Reading], car: Position) -> Bool {
  (every reading in readings {
    if room(job, reading, car) < 0 {
      any item in list {
        item.spot == reading.spot and item.amount == -room(job, reading, car)
      }
    }
  })
    and every item in list {
      item.amount > 0 and any reading in readings {
        item.spot == reading.spot and item.amount == -room(job, reading, car)
      }
    }
}

spec fn is_worst_first(list: [Shortfall]) -> Bool {
  every index in 1..list.size { list[index - 1].amount >= list[index].amount }
}

fn find_shortfalls(job: Job, readings: [Reading], position: Position) -> List<Shortfall> {
  claim lists_shortfalls(result, job, readings, position)
  claim result.is_empty() == leaves(job, readings, position, 0)
  claim is_worst_first(result)

  tight = readings.filter(reading => geometry.spare(job, reading, position) < 0)
  tight
    .map(reading => Shortfall {
      spot: reading.spot,
      amount: -geometry.spare(job, reading, position),
    })
    .sorted_by(shortfall => -shortfall.amount)
}

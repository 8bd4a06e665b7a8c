// Writes the report. The verdict comes first, and then whatever has to be put right.
import ./analysis { Analysis }
import ./fitting { Conflict, Placement }
import ./geometry { Position }
import ./jobs { Job, Side }
import ./pinches { Pinch }
import ./surveys { Spot }
import ./tables

pub fn render(job: Job, analysis: Analysis) -> Text {
  var sections: List<Text> = ["{headline(analysis)}\n"]
  if analysis.fit is :no_position(conflict) { sections.push(conflict_section(job, conflict)) }
  if not analysis.pinches.is_empty() { sections.push(pinch_section(analysis.pinches)) }
  if not analysis.shortfalls.is_empty() { sections.push(shortfall_section(analysis)) }
  if not analysis.survey.missing.is_empty() {
    sections.push(section("Missing readings", analysis.survey.missing.map(spot => place(spot))))
  }

  match analysis.fit {
    :placed(placement) => {
      sections.push(position_section(job, analysis, placement))
      sections.push(clearance_section(job, analysis, placement.position))
      sections.push(shim_section(job, analysis, placement.position))
    }
    // The center breaks the shim limits, so it mustn't be offered as a place for the rails.
    :no_position(conflict) => if conflict.has_every_wall {
      sections.push(clearance_section(job, analysis, conflict.center))
    }
    :unmeasured(_) => {}
  }

  sections.join("\n")
}

fn headline(analysis: Analysis) -> Text {
  missing = analysis.survey.missing.size.with_noun("reading is", "readings are")
  match analysis.verdict {
    :passed => "PASS: every floor has its clearances, and every bracket is within the shim limits."
    :failed if analysis.fit is :no_position(_) =>
      "FAIL: no rail position keeps every bracket within the shim limits."
    :failed => "FAIL: no rail position within the shim limits gives every floor its clearances."
    :incomplete if analysis.fit is :unmeasured(_) =>
      "INCOMPLETE: {missing} missing. A wall has none at all, so the rails can't be placed."
    :incomplete => "INCOMPLETE: {missing} missing, so the survey can't pass."
  }
}

fn conflict_section(job: Job, conflict: Conflict) -> Text {
  leftmost = conflict.travel.leftmost
  rightmost = conflict.travel.rightmost
  section("Brackets in conflict, with shims of {job.shims.min} to {job.shims.max} mm", [
    "{bracket(leftmost.bracket)} needs the rails {leftmost.x - rightmost.x} mm further right",
    "than {bracket(rightmost.bracket)} allows",
  ])
}

fn pinch_section(found: [Pinch]) -> Text {
  section("The shaft is too small, wherever the rails go", found.map(pinch => {
    "by {pinch.amount} mm between {place(pinch.first.spot)} and {place(pinch.second.spot)}"
  }))
}

fn shortfall_section(analysis: Analysis) -> Text {
  title = if analysis.fit is :no_position(_) {
    "Too tight, even if the shim limits are set aside"
  } else {
    "Too tight, at the best position"
  }

  section(title, analysis.shortfalls.map(item => "{place(item.spot)}: short by {item.amount} mm"))
}

fn position_section(job: Job, analysis: Analysis, placement: Placement) -> Text {
  position = placement.position
  var lines = tables.rails(job, position).lines()
  path = geometry.rail_path(job, position)
  lines.push("The tips are {path.right_x - path.left_x} apart.")

  tightest = analysis.survey.readings.min_by(reading => geometry.spare(job, reading, position))
    else panic("a placement has readings")
  spare = geometry.spare(job, tightest, position)
  if spare >= 0 {
    lines.push("The tightest point is {place(tightest.spot)}, with {spare} to spare.")
  }

  if placement.held_by is some(spot) {
    distance = (position.x - placement.center.x).abs()
    lines.push("The shim limits of {bracket(spot)} hold the rails {distance} off center.")
  }

  section("Rail position in mm{caveat(analysis)}", lines)
}

fn clearance_section(job: Job, analysis: Analysis, position: Position) -> Text {
  gaps = Side.all.map(side => "{side.name} {job.gaps.on(side)}").join(", ")
  section(
    "Clearance in mm{caveat(analysis)}",
    tables.clearances(job, analysis, position).lines()
      + ["The required gaps are {gaps}.", "What's left over is in parentheses."],
  )
}

fn shim_section(job: Job, analysis: Analysis, position: Position) -> Text {
  section(
    "Shims in mm{caveat(analysis)}",
    tables.shims(job, analysis.survey, position).lines()
      + ["The limits are {job.shims.min} to {job.shims.max}."],
  )
}

// Each table carries this, so that one that's copied out of the report isn't taken for a pass.
fn caveat(analysis: Analysis) -> Str {
  match analysis.verdict {
    :passed => ""
    :failed if analysis.fit is :no_position(_) => " (at best, with the shim limits set aside)"
    :failed => " (not for installation: the survey failed)"
    :incomplete => " (provisional: readings are missing)"
  }
}

fn place(spot: Spot) -> Text {
  "floor {spot.floor}, {spot.side.name} (wire {spot.wire.name})"
}

fn bracket(spot: Spot) -> Text { "the {spot.side.name} bracket at floor {spot.floor}" }

fn section(title: Str, lines: [Text]) -> Text {
  "{title}:\n" + lines.map(line => "  {line}\n").join("")
}

// Writes the report. The verdict comes first, and then whatever has to be put right.
import ./analysis { Analysis }
import ./fitting { Conflict }
import ./jobs { Job }
import ./surveys { Spot }

pub fn render(job: Job, analysis: Analysis) -> Text {
  var sections: List<Text> = ["{headline(analysis)}\n"]
  if analysis.fit is :no_position(conflict) { sections.push(conflict_section(job, conflict)) }
  if not analysis.shortfalls.is_empty() { sections.push(shortfall_section(analysis)) }
  if not analysis.survey.missing.is_empty() {
    sections.push(section("Missing readings", analysis.survey.missing.map(spot => place(spot))))
  }

  sections.join("\n")
}

fn headline(analysis: Analysis) -> Text {
  missing = analysis.survey.missing.size.with_noun("reading is", "readings are")
  match analysis.verdict {
    :passed => "PASS: every floor has its clearances, and every bracket is within the shim limits."
    :failed if analysis.fit is :no_position(_) =>
      "FAIL: no rail position keeps every bracket within the shim limits."
    :failed => "FAIL: no rail position within the shim limits gives every floor its clearances."
    :incomplete if analysis.fit is :unmeasured =>
      "INCOMPLETE: {missing} missing. A wall has none at all, so the rails can't be placed."
    :incomplete => "INCOMPLETE: {missing} missing, so the survey can't pass."
  }
}

fn conflict_section(job: Job, conflict: Conflict) -> Text {
  leftmost = conflict.travel.leftmost
  rightmost = conflict.travel.rightmost
  section("Brackets in conflict, with shims of {job.shims.min} to {job.shims.max} mm", [
    "{bracket(leftmost.bracket)} needs the rails {leftmost.x - rightmost.x} mm further right",
    "than {bracket(rightmost.bracket)} allows",
  ])
}

fn shortfall_section(analysis: Analysis) -> Text {
  title = if analysis.fit is :no_position(_) {
    "Too tight, even if the shim limits are set aside"
  } else {
    "Too tight"
  }

  section(title, analysis.shortfalls.map(item => "{place(item.spot)}: short by {item.amount} mm"))
}

fn place(spot: Spot) -> Text {
  "floor {spot.floor}, {spot.side.name} (wire {spot.wire.name})"
}

fn bracket(spot: Spot) -> Text { "the {spot.side.name} bracket at floor {spot.floor}" }

fn section(title: Str, lines: [Text]) -> Text {
  "{title}:\n" + lines.map(line => "  {line}\n").join("")
}

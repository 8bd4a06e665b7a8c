// Puts an Analysis into words. The verdict comes first, and then whatever has to be put right.
import ./analysis { Analysis, Shortfall }
import ./doubts { Doubt }
import ./geometry
import ./installations { FarWire, Installation, Tightest }
import ./jobs { Job, Side }
import ./ordering { Order }
import ./pinches { Pinch }
import ./report_rules {
  bracket_name, doubt_warning, far_wire_warning, has_title, place_name, shows_conflict, shows_order,
  shows_pinch, shows_position, shows_shim_section, shows_shortfall, shows_shortfalls,
  shows_specials, verdict_word,
}
import ./shimming { Travel }
import ./sills { Advance, Miss }
import ./specials { Special }
import ./surveys { Spot }
import ./table_rules { shows_clearances }
import ./tables { Table }

// All that the report says, before it's laid out.
pub data Report {
  headline: Text,
  conflict: Section? = none,
  pinches: Section?,
  shortfalls: Section?,
  missing: Section?,
  position: Section? = none,
  clearances: Section? = none,
  shims: Section? = none,
  order: Section? = none,
}

// The lines follow the table, if there is one.
pub data Section { title: Text, table: Table? = none, lines: List<Text> }

pub fn render(job: Job, analysis: Analysis) -> Text {
  claim result.starts_with(verdict_word(analysis.verdict))

  compose(job, analysis).text()
}

pub fn compose(job: Job, analysis: Analysis) -> Report {
  claim result.headline.starts_with(verdict_word(analysis.verdict))

  // An installer is given the rails and the shims of the chosen position, and never of another.
  claim match analysis.installation {
    some(plan) => result.position is some(position)
      and shows_position(position, job, analysis, plan)
      and result.shims is some(shims)
      and shows_shim_section(shims, job, analysis, plan)
    none => result.position is none and result.shims is none
  }

  claim match analysis.installation?.order {
    some(order) => result.order is some(section)
      and has_title(section, "Brackets to order", analysis.verdict)
      and shows_order(section.lines, order)
    none => result.order is none
  }

  claim match result.clearances {
    some(section) => has_title(section, "Clearance in mm", analysis.verdict)
      and section.table is some(table)
      and shows_clearances(table.rows, job, analysis, analysis.fit.judged_position())
    none => not analysis.fit.has_every_wall
  }

  // All that was found wrong is named, each on its own line, and nothing else is.
  claim match analysis.fit.outcome {
    :blocked(:stops(travel)) => shows_conflict(lines_of(result.conflict), travel)
    :blocked(:specials(some(found))) => shows_specials(lines_of(result.conflict), found.brackets)
    else => result.conflict is none
  }

  claim lines_of(result.pinches).size == analysis.pinches.size
    and every index, pinch in analysis.pinches {
      shows_pinch(lines_of(result.pinches)[index], pinch)
    }

  claim shows_shortfalls(lines_of(result.shortfalls), analysis)

  claim lines_of(result.missing).size == analysis.survey.missing.size
    and every index, spot in analysis.survey.missing {
      lines_of(result.missing)[index] == place_name(spot)
    }

  var report = Report {
    headline: headline(analysis),
    pinches: list_section(
      "The shaft is too small, wherever the rails go",
      analysis.pinches.map(pinch => pinch_line(pinch)),
    ),
    shortfalls: list_section(shortfall_title(analysis), shortfall_lines(analysis)),
    missing: list_section("Missing readings", analysis.survey.missing.map(spot => place(spot))),
  }

  report.conflict = match analysis.fit.outcome {
    :blocked(:stops(travel)) => conflict_section(job, travel)
    :blocked(:specials(some(found))) => specials_section(job, found.brackets)
    :blocked(:specials(none)) | :found(_) => none
  }

  if analysis.fit.has_every_wall { report.clearances = clearance_section(job, analysis) }

  if analysis.installation is some(plan) {
    report.position = position_section(job, analysis, plan)
    report.shims = shim_section(job, analysis, plan)
    if plan.order is some(order) { report.order = order_section(analysis, order) }
  }

  report
}

spec fn lines_of(section: Section?) -> [Text] {
  if section is some(found) { found.lines } else { [] }
}

pub fn Report.text(self) -> Text {
  claim result.starts_with(@headline)

  sections = [@conflict, @pinches, @shortfalls, @missing, @position, @clearances, @shims, @order]
  "{@headline}\n" + sections.filter_map(section => "\n{(try section).text()}").join("")
}

fn Section.text(self) -> Text {
  lines = if @table is some(table) { table.lines() + @lines } else { @lines }
  "{@title}:\n" + lines.map(line => "  {line}\n").join("")
}

fn headline(analysis: Analysis) -> Text {
  claim result.starts_with(verdict_word(analysis.verdict))

  missing = analysis.survey.missing.size.with_noun("reading is", "readings are")
  match analysis.verdict {
    :passed => "PASS: every floor has its clearances, and every bracket is within the shim limits."
    :failed if analysis.fit.outcome is :blocked(_) =>
      "FAIL: no rail position keeps every bracket within the shim limits."
    :failed => "FAIL: no rail position within the shim limits gives every floor its clearances."
    :incomplete if not analysis.fit.has_every_wall =>
      "INCOMPLETE: {missing} missing. A wall has none at all, so the rails can't be placed."
    :incomplete => "INCOMPLETE: {missing} missing, so the survey can't pass."
  }
}

fn conflict_section(job: Job, travel: Travel) -> Section {
  claim shows_conflict(result.lines, travel)

  leftmost = travel.leftmost
  rightmost = travel.rightmost
  Section {
    title: "Brackets in conflict, with shims of {job.shims.min} to {job.shims.max} mm",
    lines: [
      "{bracket(leftmost.bracket)} needs the rails {leftmost.x - rightmost.x} mm further right",
      "than {bracket(rightmost.bracket)} allows",
    ],
  }
}

fn specials_section(job: Job, brackets: [Special]) -> Section {
  claim shows_specials(result.lines, brackets)

  Section {
    title: "Brackets that no size fits, with shims of {job.shims.min} to {job.shims.max} mm",
    lines: brackets.map(special => "{bracket(special.spot)} has {special.to_fill} mm to fill"),
  }
}

fn pinch_line(pinch: Pinch) -> Text {
  claim shows_pinch(result, pinch)

  "by {pinch.amount} mm between {place(pinch.first.spot)} and {place(pinch.second.spot)}"
}

fn shortfall_title(analysis: Analysis) -> Str {
  if analysis.fit.outcome is :blocked(_) {
    "Too tight, even if the shim limits are set aside"
  } else {
    "Too tight, at the best position"
  }
}

fn shortfall_lines(analysis: Analysis) -> List<Text> {
  claim shows_shortfalls(result, analysis)

  var lines = analysis.shortfalls.map(item => shortfall_line(item))
  if analysis.blames_brackets {
    lines.push("The shaft is wide enough, so try other bracket sizes before cutting a side wall.")
  }

  lines
}

fn shortfall_line(item: Shortfall) -> Text {
  claim shows_shortfall(result, item)

  "{place(item.spot)}: short by {item.amount} mm"
}

fn position_section(job: Job, analysis: Analysis, plan: Installation) -> Section {
  claim shows_position(result, job, analysis, plan)

  placement = plan.placement
  path = geometry.rail_path(job, placement.position)
  var lines: List<Text> = ["The tips are {path.right_x - path.left_x} apart."]
  if plan.tightest is some(Tightest { spot, spare }) {
    lines.push("The tightest point is {place(spot)}, with {spare} to spare.")
  }

  if placement.held_by is some(holder) {
    limits = match holder {
      :bracket(spot) => "shim limits of {bracket(spot)}"
      :sizes => "bracket sizes and shim limits"
    }

    distance = (placement.position.x - analysis.fit.center.x).abs()
    lines.push("The {limits} hold the rails {distance} off center.")
  }

  if placement.advance is some(Advance { distance, widest_gap }) {
    lines.push("The rails are brought {distance} forward, for a widest front gap of {widest_gap}.")
  }

  if plan.missed_sill is some(Miss { spot, gap, wanted }) {
    lines.push("The sill_gap of {wanted} isn't met: {place(spot)} has {gap}.")
  }

  Section {
    title: "Rail position in mm{caveat(analysis)}",
    table: tables.rails(job, placement.position),
    lines,
  }
}

fn clearance_section(job: Job, analysis: Analysis) -> Section {
  gaps = Side.all.map(side => "{side.name} {job.gaps.on(side)}").join(", ")
  Section {
    title: "Clearance in mm{caveat(analysis)}",
    table: tables.clearances(job, analysis, analysis.fit.judged_position()),
    lines: ["The required gaps are {gaps}.", "What's left over is in parentheses."],
  }
}

fn shim_section(job: Job, analysis: Analysis, plan: Installation) -> Section {
  claim shows_shim_section(result, job, analysis, plan)

  var lines: List<Text> = ["The limits are {job.shims.min} to {job.shims.max}."]
  lines.append(plan.far_wires.map(far => far_wire_line(far)))
  lines.append(plan.doubts.map(doubt => doubt_line(doubt)))

  Section { title: "Shims in mm{caveat(analysis)}", table: tables.shims(job, plan.levels), lines }
}

fn far_wire_line(far: FarWire) -> Text {
  claim result == far_wire_warning(far.name, far.side, far.distance)

  advice = "check the {far.side.name} shims at the brackets"
  "Wire {far.name} is {far.distance} from the center line, so {advice}."
}

fn doubt_line(doubt: Doubt) -> Text {
  claim result == doubt_warning(doubt)

  shims = "the {doubt.spot.side.name} shims at floor {doubt.spot.floor}"
  "By wire {doubt.spot.wire.name}, {shims} would be {doubt.shims}, so check that bracket."
}

fn order_section(analysis: Analysis, order: Order) -> Section {
  claim has_title(result, "Brackets to order", analysis.verdict)
  claim shows_order(result.lines, order)

  var lines = order.items.map(item => "{item.depth} mm: {item.count}")
  if order.unmeasured > 0 { lines.push("not measured: {order.unmeasured}") }

  Section { title: "Brackets to order{caveat(analysis)}", lines }
}

// Each table carries this, so that one that's copied out of the report isn't taken for a pass.
fn caveat(analysis: Analysis) -> Str {
  match analysis.verdict {
    :passed => ""
    :failed if analysis.fit.outcome is :blocked(_) => " (at best, with the shim limits set aside)"
    :failed => " (not for installation: the survey failed)"
    :incomplete => " (provisional: readings are missing)"
  }
}

fn place(spot: Spot) -> Text {
  claim result == place_name(spot)

  "floor {spot.floor}, {spot.side.name} (wire {spot.wire.name})"
}

fn bracket(spot: Spot) -> Text {
  claim result == bracket_name(spot)

  "the {spot.side.name} bracket at floor {spot.floor}"
}

fn list_section(title: Str, take lines: List<Text>) -> Section? {
  if lines.is_empty() { none } else { Section { title, lines } }
}

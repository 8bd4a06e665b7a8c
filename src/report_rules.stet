// What the report's sections have to say, in terms for the claims in report.stet. A section
// shows what's in the Analysis, and the module that finds a thing claims that it's right.
import ./analysis { Analysis, Shortfall, Verdict }
import ./doubts { Doubt }
import ./fitting { Placement }
import ./geometry { Position }
import ./installations { Installation, Tightest }
import ./jobs { Job, Name, Side }
import ./lengths { Mm }
import ./ordering { Order }
import ./pinches { Pinch }
import ./report { Section }
import ./rules {
  front_gap, is_bracket, is_widest_front_gap, left_tip, misses_sill_gap, off_line, right_tip,
}
import ./shimming { Travel }
import ./sills { Advance, Miss }
import ./specials { Special }
import ./surveys { Sheet, Spot }
import ./table_rules { mm, shows_rails, shows_shims }

pub spec fn verdict_word(verdict: Verdict) -> [u8] {
  match verdict {
    :passed => "PASS: "
    :failed => "FAIL: "
    :incomplete => "INCOMPLETE: "
  }
}

// The harm: a table is copied out of a report that didn't pass, with no warning on it.
pub spec fn has_title(section: Section, plain: Str, verdict: Verdict) -> Bool {
  if verdict == :passed { section.title == plain } else { section.title.starts_with(plain + " (") }
}

pub spec fn shows_position(
  section: Section,
  job: Job,
  analysis: Analysis,
  plan: Installation,
) -> Bool {
  car = plan.placement.position
  lines = span_lines(job, car)
    + tightest_lines(plan.tightest)
    + holder_lines(plan.placement, analysis.fit.center)
    + advance_lines(plan.placement.advance)
    + missed_sill_lines(plan.missed_sill)

  has_title(section, "Rail position in mm", analysis.verdict)
    and section.table is some(table)
    and shows_rails(table.rows, job, car)
    and are_lines(section.lines, lines)
}

spec fn are_lines(lines: [Text], expected: [[u8]]) -> Bool {
  lines.size == expected.size and every index, line in lines { line == expected[index] }
}

spec fn span_lines(job: Job, car: Position) -> [[u8]] {
  ["The tips are " + mm(right_tip(job, car) - left_tip(job, car)) + " apart."]
}

spec fn tightest_lines(found: Tightest?) -> [[u8]] {
  point = found else return []
  ["The tightest point is " + place_name(point.spot) + ", with " + mm(point.spare) + " to spare."]
}

spec fn holder_lines(placement: Placement, center: Position) -> [[u8]] {
  holder = placement.held_by else return []
  limits = match holder {
    :bracket(spot) => "The shim limits of " + bracket_name(spot)
    :sizes => "The bracket sizes and shim limits"
  }

  x = placement.position.x
  [limits + " hold the rails " + mm(max(x, center.x) - min(x, center.x)) + " off center."]
}

spec fn advance_lines(found: Advance?) -> [[u8]] {
  advance = found else return []
  brought = "The rails are brought " + mm(advance.distance) + " forward"
  [brought + ", for a widest front gap of " + mm(advance.widest_gap) + "."]
}

spec fn missed_sill_lines(found: Miss?) -> [[u8]] {
  miss = found else return []
  [missed_sill_line(miss.wanted, miss.spot, miss.gap)]
}

spec fn missed_sill_line(sill_gap: Mm, spot: Spot, gap: Mm) -> [u8] {
  "The sill_gap of " + mm(sill_gap) + " isn't met: " + place_name(spot) + " has " + mm(gap) + "."
}

pub spec fn shows_shim_section(
  section: Section,
  job: Job,
  analysis: Analysis,
  plan: Installation,
) -> Bool {
  lines = ["The limits are " + mm(job.shims.min) + " to " + mm(job.shims.max) + "."]
    + plan.far_wires.map(far => far_wire_warning(far.name, far.side, far.distance))
    + plan.doubts.map(doubt => doubt_warning(doubt))

  has_title(section, "Shims in mm", analysis.verdict)
    and section.table is some(table)
    and shows_shims(table.rows, job, plan.levels)
    and are_lines(section.lines, lines)
}

pub spec fn far_wire_warning(name: Name, side: Side, distance: Mm) -> [u8] {
  fact = "Wire " + name + " is " + mm(distance) + " from the center line"
  fact + ", so check the " + side.name + " shims at the brackets."
}

pub spec fn doubt_warning(doubt: Doubt) -> [u8] {
  shims = "the " + doubt.spot.side.name + " shims at floor " + doubt.spot.floor
  fact = "By wire " + doubt.spot.wire.name + ", " + shims + " would be " + mm(doubt.shims)
  fact + ", so check that bracket."
}

pub spec fn shows_order(lines: [Text], order: Order) -> Bool {
  lines.size == order.items.size + Int(order.unmeasured > 0)
    and (every index, item in order.items {
      lines[index] == mm(item.depth) + " mm: " + signed_decimal(item.count)
    })
    and if order.unmeasured > 0 {
      lines[order.items.size] == "not measured: " + signed_decimal(order.unmeasured)
    }
}

pub spec fn shows_conflict(lines: [Text], travel: Travel) -> Bool {
  distance = mm(travel.leftmost.x - travel.rightmost.x)
  lines is [first, second]
    and first
      == bracket_name(travel.leftmost.bracket)
        + " needs the rails "
        + distance
        + " mm further right"
    and second == "than " + bracket_name(travel.rightmost.bracket) + " allows"
}

pub spec fn shows_specials(lines: [Text], brackets: [Special]) -> Bool {
  lines.size == brackets.size and every index, special in brackets {
    lines[index] == bracket_name(special.spot) + " has " + mm(special.to_fill) + " mm to fill"
  }
}

pub spec fn shows_pinch(line: Str, pinch: Pinch) -> Bool {
  (first, second) = (place_name(pinch.first.spot), place_name(pinch.second.spot))
  line == "by " + mm(pinch.amount) + " mm between " + first + " and " + second
}

pub spec fn shows_shortfalls(lines: [Text], analysis: Analysis) -> Bool {
  lines.size == analysis.shortfalls.size + Int(analysis.blames_brackets)
    and (every index, item in analysis.shortfalls { shows_shortfall(lines[index], item) })
    and if analysis.blames_brackets {
      lines[analysis.shortfalls.size]
        == "The shaft is wide enough, so try other bracket sizes before cutting a side wall."
    }
}

pub spec fn shows_shortfall(line: Str, shortfall: Shortfall) -> Bool {
  line == place_name(shortfall.spot) + ": short by " + mm(shortfall.amount) + " mm"
}

pub spec fn place_name(spot: Spot) -> [u8] {
  "floor " + spot.floor + ", " + spot.side.name + " (wire " + spot.wire.name + ")"
}

pub spec fn bracket_name(spot: Spot) -> [u8] {
  "the " + spot.side.name + " bracket at floor " + spot.floor
}

// The harm: an installer is given a position that misses `sill_gap`, and isn't told where.
pub proof fn missed_sill_is_told(job: Job, sheet: Sheet) {
  claim if analysis.analyze(job, sheet) returns found
      and report.compose(job, found) returns composed
      and composed.position is some(section) {
    (readings, car) = (found.survey.readings, found.fit.judged_position())
    if job.sill_gap is some(sill_gap) and misses_sill_gap(job, readings, car) {
      any line in section.lines, widest in readings {
        widest.spot.side == :front
          and is_widest_front_gap(front_gap(widest, car), readings, car)
          and line == missed_sill_line(sill_gap, widest.spot, front_gap(widest, car))
      }
    }
  }

  if analysis.analyze(job, sheet) returns found
      and report.compose(job, found) returns composed
      and composed.position is some(section)
      and found.installation?.missed_sill is some(miss) {
    prove section.lines.last() is some(line)
      and line == missed_sill_line(miss.wanted, miss.spot, miss.gap)
  }
}

// The harm: an installer is given shims that were measured far from the brackets, and isn't told.
pub proof fn far_wire_is_told(job: Job, sheet: Sheet) {
  claim if analysis.analyze(job, sheet) returns found
      and report.compose(job, found) returns composed
      and composed.shims is some(section) {
    warns_of_far_wires(section.lines, job, found.fit.judged_position())
  }

  if analysis.analyze(job, sheet) returns found
      and report.compose(job, found) returns composed
      and composed.shims is some(section)
      and found.installation is some(plan) {
    shim_section_warns(section, job, found, plan)
  }
}

spec fn warns_of_far_wires(lines: [Text], job: Job, car: Position) -> Bool {
  every wire in job.wires, floor in job.floors, side: Side {
    distance = off_line(job, wire, car)
    if is_bracket(job, Spot { floor, wire, side }) and distance > 100 {
      any line in lines { line == far_wire_warning(wire.name, side, distance) }
    }
  }
}

proof fn shim_section_warns(section: Section, job: Job, found: Analysis, plan: Installation) {
  require shows_shim_section(section, job, found, plan)
  require installations.are_far_wires(plan.far_wires, job, plan.placement.position)
  claim warns_of_far_wires(section.lines, job, plan.placement.position)

  prove every index, far in plan.far_wires {
    section.lines[1 + index] == far_wire_warning(far.name, far.side, far.distance)
  }
}

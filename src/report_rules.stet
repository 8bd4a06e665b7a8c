// What the report's sections have to say, in terms for the claims in report.stet.
import ./analysis { Analysis, Shortfall, Verdict }
import ./doubts { Doubt }
import ./fitting { Placement }
import ./geometry { Position }
import ./jobs { Job, Side, Wire }
import ./ordering { Order }
import ./pinches { Pinch }
import ./report { Section }
import ./rules {
  front_gap, is_widest_front_gap, leaves, left_tip, misses_sill_gap, off_line, right_tip, room,
}
import ./shimming { Travel }
import ./specials { Special }
import ./surveys { Reading, Spot }
import ./table_rules { mm, shows_rails }
import ./lengths

pub spec fn verdict_word(verdict: Verdict) -> [u8] {
  match verdict {
    :passed => "PASS: "
    :failed => "FAIL: "
    :incomplete => "INCOMPLETE: "
  }
}

// The harm: a table is copied out of a report that didn't pass, with no warning on it.
pub spec fn has_title(section: Section, plain: Str, verdict: Verdict) -> Bool {
  if verdict == :passed { section.title == plain } else { section.title.starts_with(plain + " (") }
}

pub spec fn shows_position(
  section: Section,
  job: Job,
  analysis: Analysis,
  placement: Placement,
) -> Bool {
  car = placement.position
  misses_sill = misses_sill_gap(job, analysis.survey.readings, car)
  has_title(section, "Rail position in mm", analysis.verdict)
    and section.table is some(table)
    and shows_rails(table.rows, job, car)
    and section.lines is [span, ..]
    and span == "The tips are " + mm(right_tip(job, car) - left_tip(job, car)) + " apart."
    and shows_tightest(section.lines, job, analysis.survey.readings, car)
    and shows_holder(section.lines, placement, analysis.fit.center.x, misses_sill)
    and shows_advance(section.lines, placement, misses_sill)
    and shows_missed_sill(section.lines, job, analysis.survey.readings, car)
    and section.lines.size
      == 1
        + Int(leaves(job, analysis.survey.readings, car, 0))
        + Int(placement.held_by is not none)
        + Int(placement.advance is not none)
        + Int(misses_sill)
}

pub spec fn shows_tightest(lines: [Text], job: Job, readings: [Reading], car: Position) -> Bool {
  if leaves(job, readings, car, 0) {
    lines is [_, line, ..] and any tightest in readings {
      spare = room(job, tightest, car)
      leaves(job, readings, car, spare)
        and line
          == "The tightest point is "
            + place_name(tightest.spot)
            + ", with "
            + mm(spare)
            + " to spare."
    }
  }
}

spec fn shows_holder(
  lines: [Text],
  placement: Placement,
  center: lengths.Mm,
  misses_sill: Bool,
) -> Bool {
  x = placement.position.x
  distance = mm(max(x, center) - min(x, center))
  if placement.held_by is some(holder) {
    limits = match holder {
      :bracket(spot) => "The shim limits of " + bracket_name(spot)
      :sizes => "The bracket sizes and shim limits"
    }

    lines.get(lines.size - 1 - Int(placement.advance is not none) - Int(misses_sill)) is some(line)
      and line == limits + " hold the rails " + distance + " off center."
  }
}

spec fn shows_advance(lines: [Text], placement: Placement, misses_sill: Bool) -> Bool {
  if placement.advance is some(advance) {
    brought = "The rails are brought " + mm(advance.distance) + " forward"
    lines.get(lines.size - 1 - Int(misses_sill)) is some(line)
      and line == brought + ", for a widest front gap of " + mm(advance.widest_gap) + "."
  }
}

pub spec fn shows_missed_sill(lines: [Text], job: Job, readings: [Reading], car: Position) -> Bool {
  if job.sill_gap is some(sill_gap) and misses_sill_gap(job, readings, car) {
    lines.last() is some(line) and any widest in readings {
      gap = front_gap(widest, car)
      fact = place_name(widest.spot) + " has " + mm(gap) + "."
      widest.spot.side == :front
        and is_widest_front_gap(gap, readings, car)
        and line == "The sill_gap of " + mm(sill_gap) + " isn't met: " + fact
    }
  }
}

// After the line with the limits come the warnings that are due, left first, then a line for each
// doubt, and nothing else.
pub spec fn shows_warnings(lines: [Text], job: Job, found: [Doubt], car: Position) -> Bool {
  every left in job.wires, right in job.wires {
    if left.name == job.brackets.left_wire and right.name == job.brackets.right_wire {
      is_left_far = off_line(job, left, car) > 100
      is_right_far = off_line(job, right, car) > 100
      start = 1 + Int(is_left_far) + Int(is_right_far)
      lines.size == start + found.size
        and (if is_left_far { lines[1] == warning(job, left, :left, car) })
        and (if is_right_far { lines[start - 1] == warning(job, right, :right, car) })
        and every index, doubt in found { shows_doubt(lines[start + index], doubt) }
    }
  }
}

pub spec fn warning(job: Job, wire: Wire, side: Side, car: Position) -> [u8] {
  fact = "Wire " + wire.name + " is " + mm(off_line(job, wire, car)) + " from the center line"
  fact + ", so check the " + side.name + " shims at the brackets."
}

pub spec fn shows_doubt(line: Str, doubt: Doubt) -> Bool {
  shims = "the " + doubt.spot.side.name + " shims at floor " + doubt.spot.floor
  fact = "By wire " + doubt.spot.wire.name + ", " + shims + " would be " + mm(doubt.shims)
  line == fact + ", so check that bracket."
}

pub spec fn shows_order(lines: [Text], order: Order) -> Bool {
  lines.size == order.items.size + Int(order.unmeasured > 0)
    and (every index, item in order.items {
      lines[index] == mm(item.depth) + " mm: " + signed_decimal(item.count)
    })
    and if order.unmeasured > 0 {
      lines[order.items.size] == "not measured: " + signed_decimal(order.unmeasured)
    }
}

pub spec fn shows_conflict(lines: [Text], travel: Travel) -> Bool {
  distance = mm(travel.leftmost.x - travel.rightmost.x)
  lines is [first, second]
    and first
      == bracket_name(travel.leftmost.bracket)
        + " needs the rails "
        + distance
        + " mm further right"
    and second == "than " + bracket_name(travel.rightmost.bracket) + " allows"
}

pub spec fn shows_specials(lines: [Text], brackets: [Special]) -> Bool {
  lines.size == brackets.size and every index, special in brackets {
    lines[index] == bracket_name(special.spot) + " has " + mm(special.to_fill) + " mm to fill"
  }
}

pub spec fn shows_pinch(line: Str, pinch: Pinch) -> Bool {
  (first, second) = (place_name(pinch.first.spot), place_name(pinch.second.spot))
  line == "by " + mm(pinch.amount) + " mm between " + first + " and " + second
}

pub spec fn shows_shortfalls(lines: [Text], analysis: Analysis) -> Bool {
  lines.size == analysis.shortfalls.size + Int(analysis.blames_brackets)
    and (every index, item in analysis.shortfalls { shows_shortfall(lines[index], item) })
    and if analysis.blames_brackets {
      lines[analysis.shortfalls.size]
        == "The shaft is wide enough, so try other bracket sizes before cutting a side wall."
    }
}

pub spec fn shows_shortfall(line: Str, shortfall: Shortfall) -> Bool {
  line == place_name(shortfall.spot) + ": short by " + mm(shortfall.amount) + " mm"
}

pub spec fn place_name(spot: Spot) -> [u8] {
  "floor " + spot.floor + ", " + spot.side.name + " (wire " + spot.wire.name + ")"
}

pub spec fn bracket_name(spot: Spot) -> [u8] {
  "the " + spot.side.name + " bracket at floor " + spot.floor
}

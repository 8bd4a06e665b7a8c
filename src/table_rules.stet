// What the report's tables have to say, in terms for the claims in tables.stet and report.stet.
import ./analysis { Analysis }
import ./geometry { Position }
import ./jobs { Job, Name, Side, Wire }
import ./lengths { Mm }
import ./mounting { Level, Mount }
import ./rules { is_at, left_tip, right_tip, center_line, room }
import ./surveys { Survey }

// A length as it's written, with one decimal place.
pub spec fn mm(length: Mm) -> [u8] { fixed_point_text(length.units, 1) }

pub spec fn shows_rails(rows: [List<Text>], job: Job, car: Position) -> Bool {
  rows.size == job.wires.size + 2
    and rows[0] == ["From", "Left rail's tip", "Right rail's tip", "Center line"]
    and rows[1] is [name, left, right, line]
    and name == "origin"
    and left == "x = " + mm(left_tip(job, car))
    and right == "x = " + mm(right_tip(job, car))
    and line == "y = " + mm(center_line(job, car))
    and every index, wire in job.wires { shows_from_wire(rows[index + 2], wire, job, car) }
}

pub spec fn shows_from_wire(row: [Text], wire: Wire, job: Job, car: Position) -> Bool {
  row is [name, left, right, line]
    and name == "wire " + wire.name
    and shows_offset(left, wire.x, left_tip(job, car), "left", "right")
    and shows_offset(right, wire.x, right_tip(job, car), "left", "right")
    and shows_offset(line, wire.y, center_line(job, car), "forward", "back")
}

spec fn shows_offset(cell: Str, from: Mm, to: Mm, less: Str, more: Str) -> Bool {
  (if to < from { cell == mm(from - to) + " " + less })
    and (if to > from { cell == mm(to - from) + " " + more })
    and (if to == from { cell == "in line" })
}

pub spec fn shows_shims(rows: [List<Text>], job: Job, levels: [Level]) -> Bool {
  rows.size == levels.size + 1
    and if job.brackets.depths is none {
      rows[0] == ["Floor", "Left", "Right"]
        and every index, level in levels { shows_shim_row(rows[index + 1], level) }
    } else {
      rows[0] == ["Floor", "Left bracket", "Left shims", "Right bracket", "Right shims"]
        and every index, level in levels { shows_sized_row(rows[index + 1], level) }
    }
}

pub spec fn shows_shim_row(row: [Text], level: Level) -> Bool {
  row is [name, left, right]
    and name == level.floor
    and shows_shim(left, level.left)
    and shows_shim(right, level.right)
}

pub spec fn shows_sized_row(row: [Text], level: Level) -> Bool {
  row is [name, left_depth, left, right_depth, right]
    and name == level.floor
    and shows_depth(left_depth, level.left)
    and shows_shim(left, level.left)
    and shows_depth(right_depth, level.right)
    and shows_shim(right, level.right)
}

pub spec fn shows_depth(cell: Str, mount: Mount?) -> Bool {
  if mount is some(found) { cell == mm(found.depth) } else { cell == "missing" }
}

pub spec fn shows_shim(cell: Str, mount: Mount?) -> Bool {
  if mount is some(found) { cell == mm(found.shims) } else { cell == "missing" }
}

pub spec fn shows_clearances(
  rows: [List<Text>],
  job: Job,
  analysis: Analysis,
  car: Position,
) -> Bool {
  rows.size == job.floors.size + 1
    and rows[0] == ["Floor", "Left", "Right", "Front", "Back"]
    and every index, floor in job.floors { shows_floor(rows[index + 1], floor, job, analysis, car) }
}

pub spec fn shows_floor(
  row: [Text],
  floor: Name,
  job: Job,
  analysis: Analysis,
  car: Position,
) -> Bool {
  is_tight = any shortfall in analysis.shortfalls { shortfall.spot.floor == floor }
  (if is_tight { row.size == 6 and row[5] == "TOO TIGHT" } else { row.size == 5 })
    and row[0] == floor
    and shows_wall(row[1], floor, :left, job, analysis.survey, car)
    and shows_wall(row[2], floor, :right, job, analysis.survey, car)
    and shows_wall(row[3], floor, :front, job, analysis.survey, car)
    and shows_wall(row[4], floor, :back, job, analysis.survey, car)
}

pub spec fn shows_wall(
  cell: Str,
  floor: Name,
  side: Side,
  job: Job,
  survey: Survey,
  car: Position,
) -> Bool {
  if any spot in survey.missing { is_at(spot, floor, side) } { return cell == "missing" }

  any nearest in survey.readings {
    is_at(nearest.spot, floor, side)
      and shows_nearest(cell, room(job, nearest, car), job.gaps.on(side))
      and every other in survey.readings {
        if is_at(other.spot, floor, side) { room(job, nearest, car) <= room(job, other, car) }
      }
  }
}

pub spec fn shows_nearest(cell: Str, spare: Mm, gap: Mm) -> Bool {
  cell == mm(gap + spare) + (if spare < 0 { " (" } else { " (+" }) + mm(spare) + ")"
}

// The report's tables. What each cell says is proved, and only lining them up is left to tests.
import unicode
import ./analysis { Analysis }
import ./geometry { Position }
import ./jobs { Job, Side }
import ./lengths { Mm }
import ./mounting { Level }
import ./rules { is_at, room }
import ./surveys { Reading }
import ./table_rules {
  shows_clearances, shows_rails, shows_shims, shows_nearest, shows_wall, shows_floor,
}

pub data Table { rows: List<List<Text>>, alignments: List<unicode.Align> }

pub fn Table.lines(self) -> List<Text> {
  unicode.format_table(@rows, @alignments).lines().map(line => "{line}")
}

// Where to set the rails, in the job's coordinates and then from each wire.
pub fn rails(job: Job, position: Position) -> Table {
  claim shows_rails(result.rows, job, position)

  path = geometry.rail_path(job, position)
  var rows: List<List<Text>> = [
    ["From", "Left rail's tip", "Right rail's tip", "Center line"],
    ["origin", "x = {path.left_x}", "x = {path.right_x}", "y = {path.y}"],
  ]
  for wire in job.wires {
    rows.push([
      "wire {wire.name}",
      offset(path.left_x - wire.x, "left", "right"),
      offset(path.right_x - wire.x, "left", "right"),
      offset(path.y - wire.y, "forward", "back"),
    ])
  }

  Table { rows, alignments: [] }
}

// Shows each wall at its nearest reading. If one of a wall's readings is missing, that may have
// been the nearest, so the wall gets no figure.
pub fn clearances(job: Job, analysis: Analysis, position: Position) -> Table {
  claim shows_clearances(result.rows, job, analysis, position)

  survey = analysis.survey
  walls = survey.readings.group_by(reading => (reading.spot.floor, reading.spot.side))
  unmeasured = Set.of(survey.missing.map(spot => (spot.floor, spot.side)))
  too_tight = Set.of(analysis.shortfalls.map(shortfall => shortfall.spot.floor))

  var rows: List<List<Text>> = [["Floor", "Left", "Right", "Front", "Back"]]
  for index, floor in job.floors {
    invariant rows.size == index + 1 and rows[0] == ["Floor", "Left", "Right", "Front", "Back"]
    invariant every done in 0..index {
      shows_floor(rows[done + 1], job.floors[done], job, analysis, position)
    }

    var row: List<Text> = [floor]
    for at, side in Side.all {
      invariant row.size == at + 1 and row[0] == floor
      invariant every done in 0..at {
        shows_wall(row[done + 1], floor, Side.all[done], job, survey, position)
      }

      if unmeasured.has((floor, side)) {
        row.push("missing")
        continue
      }

      wall = walls[(floor, side)]
      prove every reading: Reading {
        wall.has(reading) == (survey.readings.has(reading) and is_at(reading.spot, floor, side))
      }

      cell = nearest_clearance(job, wall, position)
      prove shows_wall(cell, floor, side, job, survey, position)
      row.push(cell)
    }

    if too_tight.has(floor) { row.push("TOO TIGHT") }
    rows.push(row)
  }

  Table { rows, alignments: [:left, :right, :right, :right, :right] }
}

pub fn shims(job: Job, levels: [Level]) -> Table {
  claim shows_shims(result.rows, job, levels)

  if job.brackets.depths is none { shims_alone(levels) } else { brackets_and_shims(levels) }
}

fn shims_alone(levels: [Level]) -> Table {
  var rows: List<List<Text>> = [["Floor", "Left", "Right"]]
  for level in levels {
    rows.push([level.floor, or_missing(level.left?.shims), or_missing(level.right?.shims)])
  }

  Table { rows, alignments: [:left, :right, :right] }
}

fn brackets_and_shims(levels: [Level]) -> Table {
  var rows: List<List<Text>> = [
    ["Floor", "Left bracket", "Left shims", "Right bracket", "Right shims"],
  ]
  for level in levels {
    rows.push([
      level.floor,
      or_missing(level.left?.depth),
      or_missing(level.left?.shims),
      or_missing(level.right?.depth),
      or_missing(level.right?.shims),
    ])
  }

  Table { rows, alignments: [:left, :right, :right, :right, :right] }
}

fn offset(amount: Mm, negative: Str, positive: Str) -> Text {
  if amount == 0 {
    "in line"
  } else if amount < 0 {
    "{-amount} {negative}"
  } else {
    "{amount} {positive}"
  }
}

fn nearest_clearance(job: Job, wall: [Reading], position: Position) -> Text {
  proved require every one in wall, other in wall { one.spot.side == other.spot.side }
  claim any nearest in wall {
    shows_nearest(result, room(job, nearest, position), job.gaps.on(nearest.spot.side))
      and every other in wall { room(job, nearest, position) <= room(job, other, position) }
  }

  nearest = wall.min_by(reading => geometry.clearance(job, reading, position))
    else panic("a group isn't empty")
  spare = geometry.spare(job, nearest, position)
  "{geometry.clearance(job, nearest, position)} ({if spare < 0 { "" } else { "+" }}{spare})"
}

fn or_missing(length: Mm?) -> Text { length.map(found => "{found}") else "missing" }

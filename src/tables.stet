// The report's tables, each as a list of lines.
import unicode
import ./analysis { Analysis }
import ./geometry { Position }
import ./jobs { Job, Name, Side }
import ./lengths { Mm }
import ./surveys { Reading, Survey }

// Where to set the rails, in the job's coordinates and then from each wire.
pub fn rails(job: Job, position: Position) -> List<Text> {
  path = geometry.rail_path(job, position)
  var rows: List<List<Text>> = [
    ["From", "Left rail's tip", "Right rail's tip", "Center line"],
    ["origin", "x = {path.left_x}", "x = {path.right_x}", "y = {path.y}"],
  ]
  for wire in job.wires {
    rows.push([
      "wire {wire.name}",
      offset(path.left_x - wire.x, "left", "right"),
      offset(path.right_x - wire.x, "left", "right"),
      offset(path.y - wire.y, "forward", "back"),
    ])
  }

  lay_out(rows, [])
}

// Shows each wall at its nearest reading. If one of a wall's readings is missing, that may have
// been the nearest, so the wall gets no figure.
pub fn clearances(job: Job, analysis: Analysis, position: Position) -> List<Text> {
  survey = analysis.survey
  walls = survey.readings.group_by(reading => (reading.spot.floor, reading.spot.side))
  unmeasured = Set.of(survey.missing.map(spot => (spot.floor, spot.side)))
  too_tight = Set.of(analysis.shortfalls.map(shortfall => shortfall.spot.floor))

  var rows: List<List<Text>> = [["Floor", "Left", "Right", "Front", "Back"]]
  for floor in job.floors {
    var row: List<Text> = [floor]
    for side in Side.all {
      row.push(
        if unmeasured.has((floor, side)) {
          "missing"
        } else {
          nearest_clearance(job, walls[(floor, side)], position)
        }
      )
    }

    if too_tight.has(floor) { row.push("TOO TIGHT") }
    rows.push(row)
  }

  lay_out(rows, [:left, :right, :right, :right, :right])
}

pub fn shims(job: Job, survey: Survey, position: Position) -> List<Text> {
  var thickness = Map<(Name, Side), Mm>()
  for reading in survey.readings {
    if geometry.has_bracket(job, reading.spot) {
      thickness[(reading.spot.floor, reading.spot.side)] = geometry.shim(job, reading, position)
    }
  }

  var rows: List<List<Text>> = [["Floor", "Left", "Right"]]
  for floor in job.floors {
    rows.push([
      floor,
      or_missing(thickness.get((floor, :left))),
      or_missing(thickness.get((floor, :right))),
    ])
  }

  lay_out(rows, [:left, :right, :right])
}

fn lay_out(rows: [List<Text>], alignments: [unicode.Align]) -> List<Text> {
  unicode.format_table(rows, alignments).lines().map(line => "{line}")
}

fn offset(amount: Mm, negative: Str, positive: Str) -> Text {
  if amount == 0 {
    "in line"
  } else if amount < 0 {
    "{-amount} {negative}"
  } else {
    "{amount} {positive}"
  }
}

fn nearest_clearance(job: Job, wall: [Reading], position: Position) -> Text {
  nearest = wall.min_by(reading => geometry.clearance(job, reading, position))
    else panic("a group isn't empty")
  spare = geometry.spare(job, nearest, position)
  "{geometry.clearance(job, nearest, position)} ({if spare < 0 { "" } else { "+" }}{spare})"
}

fn or_missing(length: Mm?) -> Text { length.map(found => "{found}") else "missing" }

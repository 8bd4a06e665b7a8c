// Compares the printed report with a search of every position, on tiny shafts.
//
// The model places the walls first and derives the readings from them, so it knows nothing of how
// the program gets from wires to walls. Its lengths are whole tenths of a millimeter.
import random
import ./analysis
import ./jobs
import ./report
import ./sheets

const sides = ["left", "right", "front", "back"]
const floors = 3
const width = 100
const depth = 120
const standoff = 1
const rail_height = 2
const bracket_depth = 3

// Both wires measure all four walls. Wire 0 is at the left brackets, and wire 1 at the right ones.
data Point { floor: Int, wire: Int, side: Int, wall: Int, is_measured: Bool }

data Shaft {
  wires: List<(Int, Int)>,
  points: List<Point>,
  gaps: List<Int>,
  min_shim: Int,
  max_shim: Int,
}

fn random_shaft(edit rng: random.Rng) -> Shaft {
  var points = List<Point>(), gaps = List<Int>(), wires = List<(Int, Int)>()
  lost = rng.below(80)
  for floor in 0..floors {
    for wire in 0..2 {
      for side in 0..4 {
        hollow = rng.below(6)
        wall = [-hollow, width + 14 + hollow, -hollow, depth + 8 + hollow][side]
        points.push(Point { floor, wire, side, wall, is_measured: points.size != lost })
      }
    }
  }

  for side in 0..4 {
    gaps.push(rng.below(if side < 2 { 13 } else { 7 }))
  }

  for _ in 0..2 { wires.push((1 + rng.below(99), 1 + rng.below(99))) }
  min_shim = rng.below(3)
  Shaft { wires, points, gaps, min_shim, max_shim: min_shim + 2 + rng.below(8) }
}

fn mm(tenths: Int) -> Text {
  "{if tenths < 0 { "-" } else { "" }}{tenths.abs() / 10}.{tenths.abs() % 10}"
}

fn Shaft.job_file(self) -> Text {
  walls = `["left", "right", "front", "back"]`
  """
    \{
      "floors": ["F0", "F1", "F2"],
      "wires": [
        \{ "name": "W0", "x": {mm(@wires[0].0)}, "y": {mm(@wires[0].1)}, "walls": {walls} },
        \{ "name": "W1", "x": {mm(@wires[1].0)}, "y": {mm(@wires[1].1)}, "walls": {walls} }
      ],
      "car": \{ "width": {mm(width)}, "depth": {mm(depth)} },
      "gaps": \{
        "left": {mm(@gaps[0])}, "right": {mm(@gaps[1])},
        "front": {mm(@gaps[2])}, "back": {mm(@gaps[3])}
      },
      "rails": \{ "standoff": {mm(standoff)}, "height": {mm(rail_height)}, "from_car_front": 0 },
      "brackets": \{ "depth": {mm(bracket_depth)}, "left_wire": "W0", "right_wire": "W1" },
      "shims": \{ "min": {mm(@min_shim)}, "max": {mm(@max_shim)} }
    }
    """
}

fn Shaft.readings_file(self) -> Text {
  var text = "floor"
  for point in @points[..8] { text += ",W{point.wire} {sides[point.side]}" }
  for index, point in @points {
    if index % 8 == 0 { text += "\nF{point.floor}" }
    (x, y) = @wires[point.wire]
    distance = (point.wall - if point.side < 2 { x } else { y }).abs()
    text += if point.is_measured { ",{mm(distance)}" } else { "," }
  }

  text
}

fn Point.clearance(self, x: Int, y: Int) -> Int {
  [x - @wall, @wall - x - width, y - @wall, @wall - y - depth][@side]
}

fn Point.has_bracket(self) -> Bool { @side == @wire }

fn Point.shim(self, x: Int) -> Int { @clearance(x, 0) - standoff - rail_height - bracket_depth }

// The least that's spare on the given sides, or none if a bracket can't be shimmed there.
fn Shaft.score(self, x: Int, y: Int, on: [Int]) -> Int? {
  var least = Int.max_value()
  for point in @points {
    if not point.is_measured { continue }
    if point.has_bracket() and not (@min_shim <= point.shim(x) <= @max_shim) { return none }
    if on.has(point.side) {
      least = min(least, point.clearance(x, y) - @gaps[point.side])
    }
  }

  least
}

fn Shaft.best_score(self, on: [Int]) -> Int? {
  var scores = List<Int>()
  for x in -5..=20 {
    for y in -5..=15 {
      if @score(x, y, on) is some(score) { scores.push(score) }
    }
  }

  scores.max()
}

// Reads the car's position back from the row "origin  x = 0.7  x = 10.9  y = 0.4".
fn printed_position(rows: [Text]) -> (Int, Int)? {
  words = (try rows.first_where(row => row.starts_with("origin"))).words().list()
  (try words[3].replace(".", "").to_int() + standoff, try words[9].replace(".", "").to_int())
}

fn Shaft.check_tables(self, rows: [Text], x: Int, y: Int) {
  var shortfalls = List<Text>()
  for floor in 0..floors {
    var clearance_row = "F{floor}", shim_row = "F{floor}", is_tight = false
    for side in 0..4 {
      wall = @points.filter(point => point.floor == floor and point.side == side)
      least = min(wall[0].clearance(x, y), wall[1].clearance(x, y))
      spare = least - @gaps[side]
      clearance_row += if wall.any(point => not point.is_measured) {
        " missing"
      } else {
        " {mm(least)} ({if spare < 0 { "" } else { "+" }}{mm(spare)})"
      }

      for point in wall {
        if point.has_bracket() {
          shim_row += if point.is_measured { " {mm(point.shim(x))}" } else { " missing" }
        }

        short = @gaps[side] - point.clearance(x, y)
        if point.is_measured and short > 0 {
          is_tight = true
          shortfalls.push(
            "floor F{floor}, {sides[side]} (wire W{point.wire}): short by {mm(short)} mm"
          )
        }
      }
    }

    expect rows.has(if is_tight { "{clearance_row} TOO TIGHT" } else { clearance_row })
    expect rows.has(shim_row)
  }

  expect rows.filter(row => row.contains("short by")).sorted() == shortfalls.sorted()
}

// Returns which kind of outcome the shaft had.
fn Shaft.check(self) -> Str {
  job = jobs.parse(@job_file())
  printed = report.render(job, analysis.analyze(job, sheets.parse(job, @readings_file())))
  rows = printed.lines().map(line => line.words().list().join(" "))

  best = @best_score([0, 1, 2, 3]) else {
    expect printed.starts_with("FAIL: no rail position keeps every bracket")
    expect printed_position(rows) is none
    return "no position"
  }

  (x, y) = printed_position(rows) else panic("no position was printed")
  expect @score(x, y, [0, 1, 2, 3]) == best

  // The axis that isn't the tightest is made as generous as it can be, too.
  expect @score(x, y, [0, 1]) == @best_score([0, 1])
  expect @score(x, y, [2, 3]) == @best_score([2, 3])
  @check_tables(rows, x, y)

  is_complete = @points.all(point => point.is_measured)
  verdict = if best < 0 { "FAIL" } else if is_complete { "PASS" } else { "INCOMPLETE" }
  expect printed.starts_with("{verdict}: ")
  verdict
}

test "the report agrees with a search of every position" {
  var rng = random.new(1), outcomes = Map<Text, Int>()
  for _ in 0..500 { outcomes.increment(random_shaft(edit rng).check()) }

  expect outcomes.size == 4 and outcomes.values().all(count => count >= 25)
}

// Compares the printed report with a search of every position, on tiny shafts.
//
// The model places the walls first and derives the readings from them, so it knows nothing of how
// the program gets from wires to walls. Its lengths are whole tenths of a millimeter.
import random
import ./analysis
import ./jobs
import ./report
import ./sheets

const sides = ["left", "right", "front", "back"]
const floors = 3
const width = 100
const depth = 2400
const standoff = 1
const from_car_front = 1145
const rail_height = 2
const bracket_depth = 3

// Both wires measure all four walls. Wire 0 is at the left brackets, and wire 1 at the right ones.
data Point { floor: Int, wire: Int, side: Int, wall: Int, is_measured: Bool }

data Shaft {
  wires: List<(Int, Int)>,
  points: List<Point>,
  gaps: List<Int>,
  min_shim: Int,
  max_shim: Int,
  depths: List<Int>? = none,  // in place of bracket_depth
  sill_gap: Int? = none,
}

fn random_shaft(edit rng: random.Rng) -> Shaft {
  var points = List<Point>(), gaps = List<Int>(), wires = List<(Int, Int)>()
  for floor in 0..floors {
    for wire in 0..2 {
      for side in 0..4 {
        hollow = rng.below(6)
        wall = [-hollow, width + 14 + hollow, -hollow, depth + 8 + hollow][side]
        points.push(Point { floor, wire, side, wall, is_measured: true })
      }
    }
  }

  for _ in 0..rng.below(4) { lose_readings(edit points, edit rng) }
  for side in 0..4 {
    gaps.push(rng.below(if side < 2 { 13 } else { 7 }))
  }

  // A wire hangs about level with the rails, or about 100 mm in front of or behind them.
  for _ in 0..2 {
    wires.push((1 + rng.below(99), from_car_front + 1000 * (rng.below(3) - 1) + rng.below(12) - 2))
  }

  min_shim = rng.below(3)
  Shaft { wires, points, gaps, min_shim, max_shim: min_shim + 2 + rng.below(8) }
}

// Its shims have so little range that they often can't bridge two sizes.
fn random_sized_shaft(edit rng: random.Rng) -> Shaft {
  shaft = random_shaft(edit rng)
  var depths = List.filled_by(9, size => size)
  rng.shuffle(edit depths)
  depths.truncate(1 + rng.below(6))
  Shaft { ..shaft, depths, max_shim: shaft.min_shim + rng.below(4) }
}

// It has either kind of bracket, and is often deeper than it needs to be.
fn random_sill_shaft(edit rng: random.Rng) -> Shaft {
  var shaft = if rng.below(2) == 0 { random_shaft(edit rng) } else { random_sized_shaft(edit rng) }
  extra = rng.below(9)
  for edit point in shaft.points {
    if point.side == 3 { point.wall += extra }
  }

  shaft.sill_gap = shaft.gaps[2] + rng.below(11)
  shaft
}

// Loses one cell, a floor's row, a wire's column, or every reading of a wall.
fn lose_readings(edit points: List<Point>, edit rng: random.Rng) {
  lost = points[rng.below(points.size)]
  kind = rng.below(4)
  for edit point in points {
    is_lost = match kind {
      0 => (point.floor, point.wire, point.side) == (lost.floor, lost.wire, lost.side)
      1 => point.floor == lost.floor
      2 => (point.wire, point.side) == (lost.wire, lost.side)
      else => point.side == lost.side
    }

    if is_lost { point.is_measured = false }
  }
}

fn mm(tenths: Int) -> Text {
  "{if tenths < 0 { "-" } else { "" }}{tenths.abs() / 10}.{tenths.abs() % 10}"
}

fn Shaft.job_file(self) -> Text {
  walls = `["left", "right", "front", "back"]`
  sizes = match @depths {
    some(depths) => "\"depths\": [{depths.map(size => mm(size)).join(", ")}]"
    none => "\"depth\": {mm(bracket_depth)}"
  }

  sill = if @sill_gap is some(gap) { "\"sill_gap\": {mm(gap)}," } else { "" }
  """
    \{
      {sill}
      "floors": ["F0", "F1", "F2"],
      "wires": [
        \{ "name": "W0", "x": {mm(@wires[0].0)}, "y": {mm(@wires[0].1)}, "walls": {walls} },
        \{ "name": "W1", "x": {mm(@wires[1].0)}, "y": {mm(@wires[1].1)}, "walls": {walls} }
      ],
      "car": \{ "width": {mm(width)}, "depth": {mm(depth)} },
      "gaps": \{
        "left": {mm(@gaps[0])}, "right": {mm(@gaps[1])},
        "front": {mm(@gaps[2])}, "back": {mm(@gaps[3])}
      },
      "rails": \{ "standoff": {mm(standoff)}, "height": {mm(rail_height)}, "from_car_front": {mm(from_car_front)} },
      "brackets": \{ {sizes}, "left_wire": "W0", "right_wire": "W1" },
      "shims": \{ "min": {mm(@min_shim)}, "max": {mm(@max_shim)} }
    }
    """
}

// Rows and columns are shuffled, and one with no readings is either left empty or left out.
fn Shaft.readings_file(self, edit rng: random.Rng) -> Text {
  var rows = List<Int>(), columns = List<Int>()
  for floor in 0..floors {
    if rng.below(2) == 0 or @measured().any(point => point.floor == floor) { rows.push(floor) }
  }

  for column in 0..8 {
    if rng.below(2) == 0 or @measured().any(point => point.wire * 4 + point.side == column) {
      columns.push(column)
    }
  }

  rng.shuffle(edit rows)
  rng.shuffle(edit columns)

  var text = "floor"
  for column in columns { text += ",W{column / 4} {sides[column % 4]}" }
  for floor in rows {
    text += "\nF{floor}"
    for column in columns {
      point = @points[floor * 8 + column]
      (x, y) = @wires[point.wire]
      distance = (point.wall - if point.side < 2 { x } else { y }).abs()
      text += if point.is_measured { ",{mm(distance)}" } else { "," }
    }
  }

  text
}

fn Shaft.measured(self) -> List<Point> { @points.filter(point => point.is_measured) }

fn Point.place(self) -> Text { "floor F{@floor}, {sides[@side]} (wire W{@wire})" }

fn Point.bracket(self) -> Text { "the {sides[@side]} bracket at floor F{@floor}" }

fn Point.clearance(self, x: Int, y: Int) -> Int {
  [x - @wall, @wall - x - width, y - @wall, @wall - y - depth][@side]
}

fn Point.has_bracket(self) -> Bool { @side == @wire }

fn Point.to_fill(self, x: Int) -> Int { @clearance(x, 0) - standoff - rail_height }

// Tries the thinnest shims first, which find the deepest size that fits.
fn Shaft.size_at(self, bracket: Point, x: Int) -> Int? {
  for shim in @min_shim..=@max_shim {
    size = bracket.to_fill(x) - shim
    if (if @depths is some(depths) { depths.has(size) } else { size == bracket_depth }) {
      return size
    }
  }

  none
}

fn Shaft.shim_cells(self, bracket: Point, x: Int) -> Text {
  if not bracket.is_measured {
    return if @depths is none { "missing" } else { "missing missing" }
  }

  size = @size_at(bracket, x) else panic("no size fits at the printed position")
  shim = mm(bracket.to_fill(x) - size)
  if @depths is none { shim } else { "{mm(size)} {shim}" }
}

// The least that's spare on the given sides, or none if a bracket can't be shimmed there.
fn Shaft.score(self, x: Int, y: Int, on: [Int]) -> Int? {
  var least = Int.max_value()
  for point in @points {
    if not point.is_measured { continue }
    if point.has_bracket() and @size_at(point, x) is none { return none }
    if on.has(point.side) {
      least = min(least, point.clearance(x, y) - @gaps[point.side])
    }
  }

  least
}

fn Shaft.best_score(self, on: [Int]) -> Int? {
  var scores = List<Int>()
  for x in -5..=20 {
    for y in -5..=15 {
      if @score(x, y, on) is some(score) { scores.push(score) }
    }
  }

  scores.max()
}

// Reads the car's position back from the row "origin  x = 0.7  x = 10.9  y = 0.4".
fn printed_position(rows: [Text]) -> (Int, Int)? {
  words = (try rows.first_where(row => row.starts_with("origin"))).words().list()
  (
    try words[3].replace(".", "").to_int() + standoff,
    try words[9].replace(".", "").to_int() - from_car_front,
  )
}

fn direction(from: Int, to: Int, less: Str, more: Str) -> Text {
  if from == to {
    "in line"
  } else {
    "{mm((to - from).abs())} {if to < from { less } else { more }}"
  }
}

fn Shaft.check_rails(self, rows: [Text], x: Int, y: Int) {
  (left, right, line) = (x - standoff, x + width + standoff, y + from_car_front)
  expect rows.has("origin x = {mm(left)} x = {mm(right)} y = {mm(line)}")
  expect rows.has("The tips are {mm(right - left)} apart.")
  for index, (wire_x, wire_y) in @wires {
    tips = "{direction(wire_x, left, "left", "right")} {direction(wire_x, right, "left", "right")}"
    expect rows.has("wire W{index} {tips} {direction(wire_y, line, "forward", "back")}")
  }
}

// The warnings and any order end the report.
fn Shaft.check_ending(self, rows: [Text], verdict: Str, x: Int, y: Int) {
  var expected: List<Text> = ["The limits are {mm(@min_shim)} to {mm(@max_shim)}."]
  for index, (_, wire_y) in @wires {
    distance = (y + from_car_front - wire_y).abs()
    advice = "so check the {sides[index]} shims at the brackets."
    if distance > 1000 {
      expected.push("Wire W{index} is {mm(distance)} from the center line, {advice}")
    }
  }

  expected.append(@doubts(x, y))
  if @depths is not none { expected.append(@order(verdict, x)) }
  expect rows.last_items(expected.size) == expected
}

// Sets each bracket, at its listed size, against the wall where the other wire found it.
fn Shaft.doubts(self, x: Int, y: Int) -> List<Text> {
  offsets = @wires.map(wire => (y + from_car_front - wire.1).abs())
  var rows = List<Text>()
  for bracket in @measured().filter(point => point.has_bracket()) {
    size = @size_at(bracket, x) else panic("no size fits at the printed position")
    for other in @measured() {
      if (other.floor, other.side) != (bracket.floor, bracket.side) { continue }
      if other.wire == bracket.wire or offsets[other.wire] > offsets[bracket.wire] { continue }

      shim = other.to_fill(x) - size
      if not @min_shim <= shim <= @max_shim {
        fact = "the {sides[other.side]} shims at floor F{other.floor} would be {mm(shim)}"
        rows.push("By wire W{other.wire}, {fact}, so check that bracket.")
      }
    }
  }

  rows
}

fn Shaft.order(self, verdict: Str, x: Int) -> List<Text> {
  mark = match verdict {
    "PASS" => ""
    "FAIL" => " (not for installation: the survey failed)"
    else => " (provisional: readings are missing)"
  }

  var rows: List<Text> = ["", "Brackets to order{mark}:"]
  brackets = @measured().filter(point => point.has_bracket())
  for size in 0..9 {
    count = brackets.count(bracket => @size_at(bracket, x) == size)
    if count > 0 { rows.push("{mm(size)} mm: {count}") }
  }

  if brackets.size < 2 * floors { rows.push("not measured: {2 * floors - brackets.size}") }
  rows
}

// Whether one of the pairs with the greatest amount is named, and none if no amount is positive.
fn names_worst(named: [Text], pairs: [(Int, Text)]) -> Bool {
  worst = pairs.map(pair => pair.0).max() else 0
  if worst <= 0 { named.is_empty() } else { named.size == 1 and pairs.has((worst, named[0])) }
}

// How much too close together two opposite points are, and the line that would say so.
fn Shaft.pinch(self, one: Point, other: Point) -> (Int, Text) {
  (near, far) = if one.side < other.side { (one, other) } else { (other, one) }
  size = if near.side == 0 { width } else { depth }
  amount = @gaps[near.side] + size + @gaps[far.side] - (far.wall - near.wall)
  (amount, "by {mm(amount)} mm between {near.place()} and {far.place()}")
}

// An axis's worst pair comes first. Then comes each other point that isn't listed as too tight, yet
// is too close to the opposite one of that pair.
fn Shaft.check_pinches(self, rows: [Text]) {
  for side in [0, 2] {
    var pairs = List<(Int, Text)>()
    for near in @measured().filter(point => point.side == side) {
      for far in @measured().filter(point => point.side == side + 1) {
        pairs.push(@pinch(near, far))
      }
    }

    named = rows.filter(row => row.starts_with("by ") and row.contains(sides[side]))
    expect names_worst(named.first_items(1), pairs)
    worst = named.first() else continue

    walls = @measured().filter(point => point.side == side or point.side == side + 1)
    var hidden = List<(Int, Text)>()
    for point in walls {
      if worst.contains(point.place()) { continue }
      if rows.any(row => row.starts_with("{point.place()}: short by")) { continue }

      opposite = walls.filter(other => other.side != point.side and worst.contains(other.place()))
      pair = @pinch(point, opposite[0])
      if pair.0 > 0 { hidden.push(pair) }
    }

    expect named[1..] == hidden.sorted_by(pair => -pair.0).map(pair => pair.1)
  }
}

// Every x that one bracket allows, in order.
fn Shaft.allowed_by(self, bracket: Point) -> List<Int> {
  var allowed = List<Int>()
  for x in -20..=40 {
    if @size_at(bracket, x) is not none { allowed.push(x) }
  }

  allowed
}

fn Shaft.check_conflict(self, rows: [Text]) {
  brackets = @measured().filter(point => point.has_bracket())
  var pairs = List<(Int, Text)>()
  for first in brackets {
    for second in brackets {
      amount = @allowed_by(first)[0] - @allowed_by(second).reversed()[0]
      need = "{first.bracket()} needs the rails {mm(amount)} mm further right"
      pairs.push((amount, "{need} than {second.bracket()} allows"))
    }
  }

  start = rows.find_where(row => row.contains("needs the rails"))
  expect names_worst(if start is some(at) { ["{rows[at]} {rows[at + 1]}"] } else { [] }, pairs)
}

// The measured brackets that no size fits, floor by floor and left first.
fn Shaft.misfits(self, x: Int) -> List<Point> {
  @measured().filter(point => point.has_bracket() and @size_at(point, x) is none)
}

fn Shaft.spare_across(self, x: Int) -> Int {
  beside = @measured().filter(point => point.side < 2)
  beside.map(point => point.clearance(x, 0) - @gaps[point.side]).min() else panic("no side walls")
}

// Of the x's that pass the test, the leftmost with the most to spare from left to right.
fn Shaft.roomiest(self, is_allowed: fn(Int) -> Bool) -> Int {
  var best: Int? = none
  for x in -10..=25 {
    if is_allowed(x) and (best is none or @spare_across(x) > @spare_across(best else x)) {
      best = x
    }
  }

  best else panic("no x is allowed")
}

fn Shaft.check_specials(self, rows: [Text]) {
  named = rows.filter(row => row.ends_with(" to fill"))
  title = "Brackets that no size fits, with shims of {mm(@min_shim)} to {mm(@max_shim)} mm:"
  has_side_walls = [0, 1].all(side => @measured().any(point => point.side == side))
  is_due = has_side_walls and @best_score([0, 1]) is none
  expect rows.has(title) == is_due and not rows.any(row => row.contains("in conflict"))
  if not is_due {
    expect named == []
    return
  }

  var counts = List<Int>()
  for x in -10..=25 {
    if @spare_across(x) >= 0 { counts.push(@misfits(x).size) }
  }

  best = match counts.min() {
    some(fewest) => @roomiest(x => @spare_across(x) >= 0 and @misfits(x).size == fewest)
    none => @roomiest(_ => true)
  }

  expect named
    == @misfits(best).map(point => "{point.bracket()} has {mm(point.to_fill(best))} mm to fill")
}

// Other sizes are suggested if the printed position lacks a side gap, and some other has them both.
fn Shaft.check_size_advice(self, rows: [Text]) {
  advice = "The shaft is wide enough, so try other bracket sizes before cutting a side wall."
  is_due = printed_position(rows) is some((x, _))
    and @spare_across(x) < 0
    and @spare_across(@roomiest(_ => true)) >= 0
  expect rows.count(row => row == advice) == Int(is_due)
  if rows.find(advice) is some(at) {
    expect rows[at - 1].contains("short by") and rows[at + 1] == ""
  }
}

fn Shaft.check_sized_position(self, rows: [Text], x: Int) {
  expect x == @roomiest(other => @misfits(other).is_empty())

  off = (x - @roomiest(_ => true)).abs()
  line = "The bracket sizes and shim limits hold the rails {mm(off)} off center."
  expect rows.filter(row => row.ends_with("off center.")) == if off == 0 { [] } else { [line] }
}

// The furthest forward of the y's with the most to spare from front to back.
fn Shaft.centered_y(self, x: Int) -> Int {
  best = @best_score([2, 3])
  for y in -5..=15 {
    if @score(x, y, [2, 3]) == best { return y }
  }

  panic("no y has the best score")
}

fn Shaft.front_gaps(self, y: Int) -> List<Int> {
  @measured().filter(point => point.side == 2).map(point => point.clearance(0, y))
}

fn Shaft.is_over_sill_gap(self, y: Int) -> Bool {
  @sill_gap is some(limit) and @front_gaps(y).any(gap => gap > limit)
}

// Inches the car forward while a front gap is too wide, and none would become too tight.
fn Shaft.forward_y(self, x: Int) -> Int {
  var y = @centered_y(x)
  while @is_over_sill_gap(y) and @front_gaps(y - 1).all(gap => gap >= @gaps[2]) { y -= 1 }
  y
}

// Returns how the car moved.
fn Shaft.check_advance(self, rows: [Text], x: Int, y: Int) -> Text {
  expect y == @forward_y(x)

  distance = @centered_y(x) - y
  widest = @front_gaps(y).max() else panic("no front wall")
  line = "The rails are brought {mm(distance)} forward, for a widest front gap of {mm(widest)}."
  var ending: List<Text> = if distance == 0 { [] } else { [line] }
  if @sill_gap is some(limit) and widest > limit {
    first = @measured().filter(point => point.side == 2 and point.clearance(x, y) == widest)[0]
    ending.push("The sill_gap of {mm(limit)} isn't met: {first.place()} has {mm(widest)}.")
  }

  expect rows.filter(row => row.contains("brought") or row.contains("sill_gap")) == ending
  heading = rows.find_where(row => row.starts_with("Clearance")) else panic("no clearances")
  expect rows[..heading - 1].last_items(ending.size) == ending

  if @sill_gap is none { return "" }

  moved = if distance > 0 { "moved" } else { "centered" }
  ", {moved} and {if @is_over_sill_gap(y) { "over" } else { "within" }} sill_gap"
}

fn Shaft.check_tightest(self, rows: [Text], x: Int, y: Int) {
  least = @score(x, y, [0, 1, 2, 3]) else panic("no size fits at the printed position")
  named = rows.filter(row => row.starts_with("The tightest point"))
  expect named.size == Int(least >= 0)
  expect least < 0 or @measured().any(point => {
    point.clearance(x, y) - @gaps[point.side] == least
      and named[0] == "The tightest point is {point.place()}, with {mm(least)} to spare."
  })
}

fn Shaft.check_tables(self, rows: [Text], x: Int, y: Int) {
  var shortfalls = List<Text>()
  for floor in 0..floors {
    var clearance_row = "F{floor}", shim_row = "F{floor}", is_tight = false
    for side in 0..4 {
      wall = @points.filter(point => point.floor == floor and point.side == side)
      least = min(wall[0].clearance(x, y), wall[1].clearance(x, y))
      spare = least - @gaps[side]
      clearance_row += if wall.any(point => not point.is_measured) {
        " missing"
      } else {
        " {mm(least)} ({if spare < 0 { "" } else { "+" }}{mm(spare)})"
      }

      for point in wall {
        if point.has_bracket() { shim_row += " {@shim_cells(point, x)}" }

        short = @gaps[side] - point.clearance(x, y)
        if point.is_measured and short > 0 {
          is_tight = true
          shortfalls.push("{point.place()}: short by {mm(short)} mm")
        }
      }
    }

    expect rows.has(if is_tight { "{clearance_row} TOO TIGHT" } else { clearance_row })
    expect rows.has(shim_row)
  }

  expect rows.filter(row => row.contains("short by")).sorted() == shortfalls.sorted()
}

fn Shaft.report_on(self, readings: Str) -> Text {
  job = jobs.parse(@job_file())
  report.render(job, analysis.analyze(job, sheets.parse(job, readings)))
}

// Returns which kind of outcome the shaft had.
fn Shaft.check(self, edit rng: random.Rng) -> Text {
  printed = @report_on(@readings_file(edit rng))
  rows = printed.lines().map(line => line.words().list().join(" "))

  missing = @points.filter(point => not point.is_measured).map(point => point.place())
  expect rows.filter(row => row.starts_with("floor ") and row.ends_with(")")) == missing
  @check_pinches(rows)
  @check_size_advice(rows)
  if @depths is none { @check_conflict(rows) } else { @check_specials(rows) }

  has_every_wall = [0, 1, 2, 3].all(side => @measured().any(point => point.side == side))
  expect printed.contains("Clearance in mm") == has_every_wall
  walls = if has_every_wall { "" } else { ", without a wall" }

  best = @best_score([0, 1, 2, 3]) else {
    expect printed.starts_with("FAIL: no rail position keeps every bracket")
    expect printed_position(rows) is none and not printed.contains("Shims in mm")
    expect not printed.contains("Brackets to order")
    return "no position{walls}"
  }

  verdict = if best < 0 { "FAIL" } else if missing.is_empty() { "PASS" } else { "INCOMPLETE" }
  expect printed.starts_with("{verdict}: ")
  worst = rows.first_where(row => row.contains("short by"))
  expect if worst is some(row) { row.ends_with("short by {mm(-best)} mm") } else { best >= 0 }
  if not has_every_wall {
    expect printed_position(rows) is none and not printed.contains("Shims in mm")
    expect not printed.contains("Brackets to order")
    return "{verdict}{walls}"
  }

  (x, y) = printed_position(rows) else panic("no position was printed")
  y_before = if @sill_gap is none { y } else { @centered_y(x) }
  expect @score(x, y_before, [0, 1, 2, 3]) == best

  // The axis that isn't the tightest is made as generous as it can be, too.
  expect @score(x, y, [0, 1]) == @best_score([0, 1])
  expect @score(x, y_before, [2, 3]) == @best_score([2, 3])
  @check_rails(rows, x, y)
  @check_tightest(rows, x, y)
  @check_tables(rows, x, y)
  @check_ending(rows, verdict, x, y)
  if @depths is not none { @check_sized_position(rows, x) }
  verdict + @check_advance(rows, x, y)
}

test "the report agrees with a search of every position" {
  var rng = random.new(1), outcomes = Map<Text, Int>()
  for _ in 0..1000 { outcomes.increment(random_shaft(edit rng).check(edit rng)) }

  // Every outcome comes up, both with and without a wall, apart from a pass without one.
  expect outcomes.size == 7 and outcomes.values().all(count => count >= 25)
}

test "the report for several sizes agrees with a search of every position" {
  var rng = random.new(2), outcomes = Map<Text, Int>()
  for _ in 0..1000 {
    outcomes.increment(random_sized_shaft(edit rng).check(edit rng))
  }

  expect outcomes.size == 7 and outcomes.values().all(count => count >= 25)
}

test "the report for a sill_gap agrees with a search of every position" {
  var rng = random.new(3), outcomes = Map<Text, Int>()
  for _ in 0..1000 {
    outcomes.increment(random_sill_shaft(edit rng).check(edit rng))
  }

  // Each verdict comes up with the car moved or not, and over sill_gap or not. The other four
  // outcomes have no position.
  expect outcomes.size == 3 * 4 + 4
}

// All of a report that isn't about the position from front to back.
fn unmoved_parts(printed: Str) -> List<Text> {
  (start, rest) = printed.cut_text("Rail position in mm")
  from_position = rest else return [start]
  (tips, _) = from_position.cut_text("y = ")
  shims = from_position.cut_text("Shims in mm").1 else panic("a position comes with shims")

  // Both kinds of warning go by how near each wire is to the center line.
  lines = shims.lines().filter(line => {
    not line.contains("from the center line") and not line.contains("By wire")
  })

  [start, tips, lines.join("\n")]
}

test "sill_gap changes no verdict, shortfall, tip, bracket or shim" {
  var rng = random.new(4)
  for _ in 0..1000 {
    shaft = random_sill_shaft(edit rng)
    readings = shaft.readings_file(edit rng)
    without = Shaft { ..shaft, sill_gap: none }
    expect unmoved_parts(shaft.report_on(readings)) == unmoved_parts(without.report_on(readings))
  }
}

// `stet test --for 5m` tries new shafts through this one.
test "the report agrees with the search from any seed" (seed: u64) {
  var rng = random.new(seed)
  _ = random_shaft(edit rng).check(edit rng)
  _ = random_sized_shaft(edit rng).check(edit rng)
  _ = random_sill_shaft(edit rng).check(edit rng)
}

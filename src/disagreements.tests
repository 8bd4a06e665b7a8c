import random
import ./jobs { Wire }
import ./lengths { Coordinate }
import ./samples
import ./sheets { refusal }

test "every other refusal comes first, even for a later floor" {
  start = "floor,A back,B back,A left\nG,1700,2100,150\n"
  expect refusal(samples.job(), start).starts_with("A back and B back put the wall 400.0 apart")
  expect refusal(samples.job(), start + "1,,,9999").starts_with("A left is 150.0 at floor G")
  expect refusal(samples.job(), start + "5,,,150") == `line 3: the job has no floor "5"`
}

test "wires aren't compared across floors" {
  expect refusal(samples.job(), "floor,A back,B back\nG,1700,\n1,,2100\n") == "accepted"
}

// Where one wire finds one wall, in whole millimeters.
data Point { floor: Text, wire: Text, side: Side, wall: Int }

// Tries every pair of wires, in the job's order. A later pair wins only if it's further apart.
fn expected_refusal(job: Job, points: [Point], limit: Int) -> Text {
  for floor in job.floors {
    for side in [Side.left, Side.right, Side.front, Side.back] {
      wall = points.filter(point => point.floor == floor and point.side == side)
      var widest = limit, pair = ""
      for index, first in wall {
        for second in wall[index + 1..] {
          if (first.wall - second.wall).abs() > widest {
            widest = (first.wall - second.wall).abs()
            pair = "{first.wire} {side.name} and {second.wire} {side.name}"
          }
        }
      }

      if widest > limit {
        fact = "{pair} put the wall {widest}.0 apart at floor {floor}"
        return "{fact}, which is more than the max_spread of {limit}.0 mm"
      }
    }
  }

  "accepted"
}

// Four wires read every wall, and the job lists floors, wires and walls in another order than the
// file. A column may be off as a whole, but its own spread is never over the limit.
test "a refusal agrees with a search of every pair of wires" {
  var rng = random.new(1), accepted = 0
  for _ in 0..1000 {
    limit = rng.below(3)
    var floors = samples.job().floors, wires = List<Wire>(), points = List<Point>()
    var header = "floor", rows = floors.map(floor => "\n{floor}")
    for name in ["A", "B", "C", "D"] {
      (x, y) = (rng.below(200) - 100, rng.below(200) - 100)
      var walls: List<Side> = [:left, :right, :front, :back]
      for side in walls {
        header += ",{name} {side.name}"
        start = (if side is :left | :front { -500 } else { 500 })
          + (if rng.below(8) == 0 { rng.below(5) - 2 } else { 0 })
        for index, floor in floors {
          rows[index] += ","
          if rng.below(4) == 0 { continue }
          wall = start + rng.below(limit + 1)
          rows[index] += "{(wall - if side is :left | :right { x } else { y }).abs()}"
          points.push(Point { floor, wire: name, side, wall })
        }
      }

      rng.shuffle(edit walls)
      wires.push(Wire { name: Name(name), x: Coordinate(Mm(x)), y: Coordinate(Mm(y)), walls })
    }

    rng.shuffle(edit floors)
    rng.shuffle(edit wires)
    job = Job { ..samples.job(), floors, wires, max_spread: Length(Mm(limit)) }
    in_order = wires.flat_map(wire => points.filter(point => point.wire == wire.name))
    expected = expected_refusal(job, in_order, limit)
    expect refusal(job, header + rows.join("")) == expected
    if expected == "accepted" { accepted += 1 }
  }

  expect 100 <= accepted <= 900
}

// Here the center line is at y = 690, and the plumb shaft needs 13 mm of shims behind 100 mm.
import ./jobs { Wire }
import ./samples { spot }
import ./surveys { Sheet }

fn doubts_in(job: Job, sheet: Sheet) -> List<Text> {
  position = Position { x: 50, y: -60 }
  readings = surveys.collate(job, sheet).readings
  find(job, readings, mounting.plan(job, readings, position), position)
    .map(doubt => "{doubt.spot.floor} {doubt.spot.side.name} {doubt.spot.wire.name} {doubt.shims}")
}

// It hangs 900 mm from each side wall of the plumb shaft.
fn middle_wire(name: Name, y: lengths.Coordinate) -> Wire {
  Wire { name, x: 750, y, walls: [:right, :left] }
}

fn with_wires(job: Job, more: List<Wire>) -> Job { Job { ..job, wires: job.wires + more } }

test "shims at either limit are in no doubt, and a tenth beyond are" {
  wire = middle_wire("C", 690)
  var sheet = samples.plumb_sheet()
  sheet[Spot { floor: "G", wire, side: :left }] = 888.9
  sheet[Spot { floor: "1", wire, side: :left }] = 889
  sheet[Spot { floor: "2", wire, side: :right }] = 912
  sheet[Spot { floor: "3", wire, side: :right }] = 912.1
  expect doubts_in(with_wires(samples.job(), [wire]), sheet) == ["G left C 1.9", "3 right C 25.1"]
}

test "a wire counts if it's as near the center line, on either side of it" {
  wire = middle_wire("C", each(-0.1, 0, 1380, 1380.1))
  var sheet = samples.plumb_sheet()
  sheet[Spot { floor: "2", wire, side: :left }] = 880
  expect doubts_in(with_wires(samples.job(), [wire]), sheet).size == Int(0 <= wire.y <= 1380)
}

test "a bracket is checked at its listed size, and not at all if it wasn't measured" {
  wire = middle_wire("C", 690)
  job = with_wires(samples.job_with_sizes([80, 100]), [wire])
  var sheet = samples.plumb_sheet()
  sheet[Spot { floor: "2", wire, side: :left }] = 880
  expect doubts_in(job, sheet) == ["2 left C -7.0"]

  _ = sheet.swap_remove(spot("2", "A", :left))
  expect doubts_in(job, sheet) == []
}

test "doubts come in the job's order of floors, then left first, then in its order of wires" {
  wires: List<Wire> = [middle_wire("D", 600), middle_wire("C", 690)]
  var sheet = samples.plumb_sheet()
  for wire in wires.reversed() {
    sheet[Spot { floor: "1", wire, side: :left }] = 880
    sheet[Spot { floor: "G", wire, side: :right }] = 880
    sheet[Spot { floor: "G", wire, side: :left }] = 880
  }

  expect doubts_in(with_wires(samples.job(), wires), sheet) == [
    "G left D -7.0", "G left C -7.0", "G right D -7.0", "G right C -7.0", "1 left D -7.0",
    "1 left C -7.0",
  ]
}

// Makes the two files that the command reads. A test starts from one of the surveys here, and says
// what differs, as in `Files { ..example(), sill_gap: 45 }`.
import json
import ../jobs { Wire }
import ../lengths { Coordinate, Mm }
import ../samples

// Unlike a Job, this can describe files that the command has to refuse.
pub data Files {
  floors: List<Text>,
  wires: List<Wire>,
  side_gaps: (Mm, Mm) = (180, 180),  // left and right
  sizes: Text = `"depth": 100`,      // as they're written in the job's `brackets`
  max_spread: Mm? = none,
  sill_gap: Mm? = none,
  readings: Text,
}

// The survey in example/.
pub fn example() -> Files {
  Files {
    floors: ["G", "1", "2", "3", "4"],
    wires: samples.job().wires,
    readings: samples.readings_text,
  }
}

// The example without its top two floors.
pub fn three_floors() -> Files {
  readings = samples.readings_text.lines().first_items(4).join("\n")
  Files { ..example(), floors: ["G", "1", "2"], readings }
}

// A shaft with a floor for each row. Each wall has one wire, which hangs near the center line.
pub fn shaft_of(rows: Str) -> Files {
  Files {
    floors: rows.lines().map(row => "{row.cut(',').0}"),
    wires: [
      Wire { name: "A", x: 0, y: 700, walls: [:left, :front] },
      Wire { name: "B", x: 1500, y: 700, walls: [:right, :back] },
    ],
    readings: "floor,A left,A front,B right,B back\n{rows}",
  }
}

// Replaces some text in the readings.
pub fn Files.edited(self, from: Str, to: Str) -> Files {
  require @readings.contains(from)

  Files { ..self, readings: @readings.replace(from, to) }
}

// Adds a wire, C, which has these readings of the left wall.
pub fn Files.with_wire_c(self, x: Coordinate, y: Coordinate, distances: [Mm]) -> Files {
  rows = @readings.lines()
  var readings = "{rows[0]},C left\n"
  for index, distance in distances { readings += "{rows[index + 1]},{distance}\n" }
  Files { ..self, wires: @wires + [Wire { name: "C", x, y, walls: [:left] }], readings }
}

pub fn Files.job_text(self) -> Text {
  """
    \{
      {optional_field("max_spread", @max_spread)}
      {optional_field("sill_gap", @sill_gap)}
      "floors": {json.encode(@floors)},
      "wires": [{@wires.map(wire => wire_text(wire)).join(", ")}],
      "car": \{ "width": 1400, "depth": 1500 },
      "gaps": \{ "left": {@side_gaps.0}, "right": {@side_gaps.1}, "front": 30, "back": 250 },
      "rails": \{ "standoff": 25, "height": 62, "from_car_front": 750 },
      "brackets": \{ {@sizes}, "left_wire": "A", "right_wire": "B" },
      "shims": \{ "min": 2, "max": 25 }
    }
    """
}

fn optional_field(name: Str, value: Mm?) -> Text {
  if value is some(length) { "\"{name}\": {length}," } else { "" }
}

fn wire_text(wire: Wire) -> Text {
  walls = wire.walls.map(side => "\"{side.name}\"").join(", ")
  "\{ \"name\": \"{wire.name}\", \"x\": {wire.x}, \"y\": {wire.y}, \"walls\": [{walls}] }"
}

test "the example's job is the one in example/" {
  expect jobs.parse(example().job_text()) == samples.job()
}

// The job file, which says what's to be installed and what has to be measured for it.
//
// In plan, as seen from the landing, x grows to the right and y grows toward the back of the shaft.
import json { Json }
import printf
import unicode
import ./lengths { Coordinate, Length, PositiveLength }

pub type Side = left | right | front | back

// Names are matched with trimmed cells of the readings file, and are printed in the report.
pub type Name = Text
  where is_name(it), "can't be empty, have spaces around it or hold a control character"

// A plumb line, and the walls that are measured from it at every floor.
pub data Wire { name: Name, x: Coordinate, y: Coordinate, walls: List<Side> }
  where not walls.is_empty(), "has to list a wall",
    Set.of(walls).size == walls.size, "lists a wall twice"

pub data Car { width: PositiveLength, depth: PositiveLength }

// The least clearance that's allowed between the car and each wall.
pub data Gaps { left: Length, right: Length, front: Length, back: Length }

pub data Rails {
  standoff: Length,        // from the side of the car to the rail's tip
  height: PositiveLength,  // from the rail's tip to its back
  from_car_front: Length,  // to the rails' center line
}

// The sizes that each bracket is chosen from, in any order.
pub type Depths = List<Length>
  where 1 <= it.size <= 20, "has to list 1 to 20 lengths",
    Set.of(it).size == it.size, "lists a length twice"

// A depth is from the back of the rail to the shims.
pub data Brackets {
  depth: Length? = none,
  depths: Depths? = none,
  left_wire: Name,  // the wire whose readings are taken where the left brackets meet the wall
  right_wire: Name,
} where (depth is none) != (depths is none), "has to have either depth or depths, and not both"

Brackets is Json { null_is_none = false }

// The limits on the total thickness of the shims behind one bracket.
pub data ShimLimits { min: Length, max: Length } where min <= max, "min is above max"

pub data Job {
  floors: List<Name>,
  wires: List<Wire>,
  car: Car,
  gaps: Gaps,
  rails: Rails,
  brackets: Brackets,
  shims: ShimLimits,
  max_spread: Length = 300,  // between one column's readings, or where two wires put one wall
  sill_gap: Length? = none,  // the widest that's wanted between the car and the front wall
}
  where not floors.is_empty(), "there are no floors",
    Set.of(floors).size == floors.size, "two floors have the same name",
    has_distinct_names(wires), "two wires have the same name",
    measures(wires, brackets.left_wire, :left),
    "brackets.left_wire has to name a wire that measures the left wall",
    measures(wires, brackets.right_wire, :right),
    "brackets.right_wire has to name a wire that measures the right wall",
    wires.any(wire => wire.walls.has(:front)), "no wire measures the front wall",
    wires.any(wire => wire.walls.has(:back)), "no wire measures the back wall",
    rails.from_car_front <= car.depth, "rails.from_car_front is more than the car's depth",
    (sill_gap else gaps.front) >= gaps.front, "sill_gap is less than gaps.front"

Job is Json { null_is_none = false }

// An unknown field is refused, so a slip can't loosen a requirement.
pub fn parse(text: Str) -> Job { json.decode_strict<Job>(text) }

pub fn Job.wire(self, name: Str) -> Wire {
  @wires.first_where(wire => wire.name == name) else panic("the job has a wire with this name")
}

pub fn Gaps.on(self, side: Side) -> Length {
  match side {
    :left => @left
    :right => @right
    :front => @front
    :back => @back
  }
}

// Every depth that a bracket may have.
pub fn Brackets.sizes(self) -> List<Length> {
  if @depth is some(depth) { [depth] } else { @depths else panic("a job has depth or depths") }
}

fn is_name(text: Str) -> Bool {
  not text.is_blank() and text == unicode.trim(text) and text == printf.replace_control_chars(text)
}

fn has_distinct_names(wires: [Wire]) -> Bool {
  Set.of(wires.map(wire => wire.name)).size == wires.size
}

fn measures(wires: [Wire], name: Str, side: Side) -> Bool {
  wires.any(wire => wire.name == name and wire.walls.has(side))
}

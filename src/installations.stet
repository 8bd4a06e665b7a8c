// Works out all that an installer is told about the chosen position.
import ./doubts { Doubt }
import ./fitting { Placement }
import ./geometry { Position }
import ./jobs { Job, Name, Side, Wire }
import ./lengths { Mm }
import ./mounting { Level }
import ./ordering { Order }
import ./rules { leaves, off_line, room }
import ./sills { Miss }
import ./surveys { Reading, Spot }

// How far a bracket's wire may hang from the rails' center line before its shims get a warning.
const max_wire_offset: Mm = 100

pub data Installation {
  placement: Placement,
  tightest: Tightest?,  // none if anything is too tight
  missed_sill: Miss?,
  levels: List<Level>,
  far_wires: List<FarWire>,
  doubts: List<Doubt>,
  order: Order?,  // only for a job with `depths`
}

// The reading with the least to spare over its own side's gap.
pub data Tightest { spot: Spot, spare: Mm }

// A reading meets the wall level with its wire, so one that's taken far from a side's brackets
// gives the right shims only if the wall is square.
pub data FarWire { name: Name, side: Side, distance: Mm }

pub fn plan(job: Job, readings: [Reading], placement: Placement) -> Installation {
  claim result.placement == placement
  claim is_tightest(result.tightest, job, readings, placement.position)
  claim sills.is_miss(result.missed_sill, job, readings, placement.position)
  claim mounting.is_plan(result.levels, job, readings, placement.position)
  claim are_far_wires(result.far_wires, job, placement.position)
  claim doubts.are_doubts(result.doubts, job, readings, result.levels, placement.position)
  claim (result.order is none) == (job.brackets.depths is none)
  claim if result.order is some(order) { ordering.is_order(order, result.levels) }

  position = placement.position
  levels = mounting.plan(job, readings, position)
  Installation {
    placement,
    tightest: find_tightest(job, readings, position),
    missed_sill: sills.miss(job, readings, position),
    far_wires: find_far_wires(job, position),
    doubts: doubts.find(job, readings, levels, position),
    order: job.brackets.depths.map(sizes => ordering.order(sizes, levels)),
    levels,
  }
}

fn find_tightest(job: Job, readings: [Reading], position: Position) -> Tightest? {
  claim is_tightest(result, job, readings, position)

  tightest = readings.min_by(reading => geometry.spare(job, reading, position))
    else panic("a placement has readings")
  spare = geometry.spare(job, tightest, position)
  if spare >= 0 { Tightest { spot: tightest.spot, spare } } else { none }
}

fn find_far_wires(job: Job, position: Position) -> List<FarWire> {
  claim are_far_wires(result, job, position)

  var found = List<FarWire>()
  if far_wire(job, job.brackets.left_wire, :left, position) is some(far) { found.push(far) }
  if far_wire(job, job.brackets.right_wire, :right, position) is some(far) { found.push(far) }
  found
}

fn far_wire(job: Job, name: Name, side: Side, position: Position) -> FarWire? {
  distance = geometry.wire_offset(job, job.wire(name), position)
  if distance > max_wire_offset { FarWire { name, side, distance } } else { none }
}

spec fn is_tightest(found: Tightest?, job: Job, readings: [Reading], car: Position) -> Bool {
  tightest = found else return not leaves(job, readings, car, 0)
  tightest.spare >= 0 and leaves(job, readings, car, tightest.spare) and any named in readings {
    named.spot == tightest.spot and room(job, named, car) == tightest.spare
  }
}

// Whether the list has each side whose wire is too far off, left first, and nothing else.
pub spec fn are_far_wires(list: [FarWire], job: Job, car: Position) -> Bool {
  (every wire in job.wires, side: Side {
    if is_far(job, wire, side, car) {
      any far in list { far.names(job, wire, side, car) }
    }
  })
    and (every far in list {
      any wire in job.wires {
        is_far(job, wire, far.side, car) and far.names(job, wire, far.side, car)
      }
    })
    and (list.size <= 1
      or (list is [first, second] and first.side == :left and second.side == :right))
}

spec fn is_far(job: Job, wire: Wire, side: Side, car: Position) -> Bool {
  is_own = (side == :left and wire.name == job.brackets.left_wire)
    or (side == :right and wire.name == job.brackets.right_wire)
  is_own and off_line(job, wire, car) > 100
}

spec fn FarWire.names(self, job: Job, wire: Wire, side: Side, car: Position) -> Bool {
  @name == wire.name and @side == side and @distance == off_line(job, wire, car)
}

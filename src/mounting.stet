// Works out what to fit between each rail and its wall, once the rails have a position.
import ./geometry { Position }
import ./jobs { Job, Name, Side }
import ./lengths { Length, Mm }
import ./rules { fits, is_at, is_bracket, is_shimmable, is_size, space_behind }
import ./surveys { Reading }

// A bracket, and the shims behind it.
pub data Mount { depth: Length, shims: Mm }

// A side is none if its bracket wasn't measured.
pub data Level { floor: Name, left: Mount?, right: Mount? }

// Returns a level for each floor, in the job's order.
pub fn plan(job: Job, readings: [Reading], position: Position) -> List<Level> {
  claim is_plan(result, job, readings, position)

  mounts = mounts_by_place(job, readings, position)
  job.floors.map(floor => Level {
    floor,
    left: mounts.get((floor, :left)),
    right: mounts.get((floor, :right)),
  })
}

// Thin shims are stiffer, so this is the deepest size that fits, or none if none does.
pub fn size_for(job: Job, bracket: Reading, position: Position) -> Length? {
  require geometry.has_bracket(job, bracket.spot)
  claim (result is not none) == is_shimmable(job, bracket, position)
  claim if result is some(depth) { is_deepest(depth, job, bracket, position) }

  fitting = job.brackets.sizes().filter(depth => {
    job.shims.min <= geometry.shim(job, bracket, depth, position) <= job.shims.max
  })

  fitting.max()
}

pub spec fn is_plan(levels: [Level], job: Job, readings: [Reading], car: Position) -> Bool {
  levels.size == job.floors.size and every index, level in levels {
    level.floor == job.floors[index]
      and is_planned(level.left, level.floor, :left, job, readings, car)
      and is_planned(level.right, level.floor, :right, job, readings, car)
  }
}

spec fn is_planned(
  mount: Mount?,
  floor: Name,
  side: Side,
  job: Job,
  readings: [Reading],
  car: Position,
) -> Bool {
  match mount {
    some(found) => any reading in readings {
      is_at(reading.spot, floor, side)
        and is_bracket(job, reading.spot)
        and is_mount(found, job, reading, car)
    }
    none => every reading in readings {
      not (is_at(reading.spot, floor, side) and is_bracket(job, reading.spot))
    }
  }
}

spec fn is_mount(mount: Mount, job: Job, bracket: Reading, car: Position) -> Bool {
  is_deepest(mount.depth, job, bracket, car)
    and mount.shims == space_behind(job, bracket, mount.depth, car)
    and job.shims.min <= mount.shims <= job.shims.max
}

spec fn is_deepest(depth: Length, job: Job, bracket: Reading, car: Position) -> Bool {
  is_size(job, depth) and fits(job, bracket, depth, car) and every other: Length {
    if is_size(job, other) and fits(job, bracket, other, car) { other <= depth }
  }
}

fn mounts_by_place(job: Job, readings: [Reading], position: Position) -> Map<(Name, Side), Mount> {
  claim every reading in readings {
    if is_bracket(job, reading.spot) { result.has((reading.spot.floor, reading.spot.side)) }
  }

  claim every key, mount in result {
    any reading in readings {
      is_bracket(job, reading.spot)
        and is_at(reading.spot, key.0, key.1)
        and is_mount(mount, job, reading, position)
    }
  }

  var mounts = Map<(Name, Side), Mount>()
  for reading in readings {
    if geometry.has_bracket(job, reading.spot) {
      mounts[(reading.spot.floor, reading.spot.side)] = mount_for(job, reading, position)
    }
  }

  mounts
}

fn mount_for(job: Job, bracket: Reading, position: Position) -> Mount {
  require geometry.has_bracket(job, bracket.spot)
  claim is_mount(result, job, bracket, position)

  depth = size_for(job, bracket, position) else panic("a size fits every bracket at this position")
  Mount { depth, shims: geometry.shim(job, bracket, depth, position) }
}

// Works out all that an installer is told about the chosen position.
import ./fitting { Placement }
import ./geometry { Position }
import ./jobs { Job }
import ./lengths { Mm }
import ./rules { leaves, room }
import ./sills { Miss }
import ./surveys { Reading, Spot }

pub data Installation {
  placement: Placement,
  tightest: Tightest?,  // none if anything is too tight
  missed_sill: Miss?,
}

// The reading with the least to spare over its own side's gap.
pub data Tightest { spot: Spot, spare: Mm }

pub fn plan(job: Job, readings: [Reading], placement: Placement) -> Installation {
  claim result.placement == placement
  claim is_tightest(result.tightest, job, readings, placement.position)
  claim sills.is_miss(result.missed_sill, job, readings, placement.position)

  position = placement.position
  Installation {
    placement,
    tightest: find_tightest(job, readings, position),
    missed_sill: sills.miss(job, readings, position),
  }
}

fn find_tightest(job: Job, readings: [Reading], position: Position) -> Tightest? {
  claim is_tightest(result, job, readings, position)

  tightest = readings.min_by(reading => geometry.spare(job, reading, position))
    else panic("a placement has readings")
  spare = geometry.spare(job, tightest, position)
  if spare >= 0 { Tightest { spot: tightest.spot, spare } } else { none }
}

spec fn is_tightest(found: Tightest?, job: Job, readings: [Reading], car: Position) -> Bool {
  tightest = found else return not leaves(job, readings, car, 0)
  tightest.spare >= 0 and leaves(job, readings, car, tightest.spare) and any named in readings {
    named.spot == tightest.spot and room(job, named, car) == tightest.spare
  }
}

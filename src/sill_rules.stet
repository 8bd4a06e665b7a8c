// What a job's `sill_gap` has to leave alone. Each claim compares it with the same job without one.
import ./analysis
import ./fit_rules
import ./fitting
import ./geometry { Position }
import ./jobs { Job }
import ./mounting
import ./rules { is_bracket, keeps_shim_limits, left_tip, right_tip, space_behind, works }
import ./surveys { Reading, Sheet }

spec fn is_without_sill_gap(plain: Job, job: Job) -> Bool {
  plain.sill_gap is none
    and (plain.floors, plain.wires, plain.car) == (job.floors, job.wires, job.car)
    and (plain.gaps, plain.rails) == (job.gaps, job.rails)
    and (plain.brackets, plain.shims) == (job.brackets, job.shims)
}

pub proof fn verdict_is_kept(job: Job, plain: Job, sheet: Sheet) {
  require is_without_sill_gap(plain, job)
  claim if analysis.analyze(job, sheet) returns one
      and analysis.analyze(plain, sheet) returns other {
    one.verdict == other.verdict
  }

  if analysis.analyze(job, sheet) returns one and analysis.analyze(plain, sheet) returns other {
    prove one.survey.missing.is_empty() == other.survey.missing.is_empty()
    works_alike(job, plain, one.survey.readings, other.survey.readings, one.fit.judged_position())
    works_alike(job, plain, one.survey.readings, other.survey.readings, other.fit.judged_position())
  }
}

pub proof fn tips_are_kept(job: Job, plain: Job, readings: [Reading]) {
  require is_without_sill_gap(plain, job)
  claim if fitting.fit(job, readings) returns one and fitting.fit(plain, readings) returns other {
    match (one.chosen(), other.chosen()) {
      (some(moved), some(centered)) => left_tip(job, moved.position)
          == left_tip(plain, centered.position)
        and right_tip(job, moved.position) == right_tip(plain, centered.position)
      (some(_), _) | (_, some(_)) => false
      (none, none) => true
    }
  }

  if fitting.fit(job, readings) returns one and fitting.fit(plain, readings) returns other {
    fit_rules.ties_go_left(job, readings)
    fit_rules.ties_go_left(plain, readings)
    works_alike(job, plain, readings, readings, one.judged_position())
    works_alike(job, plain, readings, readings, other.judged_position())
  }
}

// With the tips where they were, each bracket keeps its size and its shims.
pub proof fn mounts_are_kept(
  job: Job,
  plain: Job,
  bracket: Reading,
  moved: Position,
  centered: Position,
) {
  require is_without_sill_gap(plain, job), is_bracket(job, bracket.spot), moved.x == centered.x
  claim mounting.size_for(job, bracket, moved) == mounting.size_for(plain, bracket, centered)
  claim if mounting.size_for(job, bracket, moved) is some(depth) {
    space_behind(job, bracket, depth, moved) == space_behind(plain, bracket, depth, centered)
  }
}

proof fn works_alike(job: Job, plain: Job, these: [Reading], those: [Reading], car: Position) {
  require is_without_sill_gap(plain, job)
  require every reading: Reading { these.has(reading) == those.has(reading) }
  claim keeps_shim_limits(job, these, car) == keeps_shim_limits(plain, those, car)
  claim works(job, these, car) == works(plain, those, car)
}

// The example from README.md, for other tests to start from.
import ./jobs { Job }

pub const job_text: Str = embed "../example/job.json"

pub fn job() -> Job {
  jobs.parse(job_text) catch e { panic("the example is invalid: {e}") }
}

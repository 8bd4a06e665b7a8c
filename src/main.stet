// rail-survey JOB READINGS
import cli
import io
import system
import ./analysis { Verdict }
import ./jobs
import ./report
import ./sheets

// Fits elevator guide rails to a plumb-line survey, and reports clearances and shims. JOB is a JSON
// file and READINGS a CSV file, both in millimeters. Exits with 0 for a pass, 1 for a fail, 2 if a
// file can't be used, and 3 if readings are missing.
data Options { job: cli.File, readings: cli.File }

Options is cli.Cli { job as "JOB", readings as "READINGS" }

type InvalidFile { name: Text, reason: Text }

const error_code: u8 = 2

table exit_code(verdict: Verdict) -> u8 {
  :passed     => 0
  :failed     => 1
  :incomplete => 3
}

fn run(options: Options) -> u8 {
  claim if succeeds and result == 0 {
    any analysis.analyze(_, _) returned outcome { outcome.verdict == :passed }
  }

  job_text = io.read_text(options.job.path())
  job = jobs.parse(job_text) catch e {
    fail InvalidFile { name: options.job.text(), reason: "{e}" }
  }

  readings_text = io.read_text(options.readings.path())
  sheet = sheets.parse(job, readings_text) catch e {
    fail InvalidFile { name: options.readings.text(), reason: "{e}" }
  }

  outcome = analysis.analyze(job, sheet)
  io.write_stdout(report.render(job, outcome))
  exit_code(outcome.verdict)
}

fn main() -> u8 {
  options = cli.read<Options>("rail-survey") catch e { return cli.report(e) }
  run(options) catch failure {
    message = match failure {
      io.Error(e) => "{e.unquoted()}"
      InvalidFile(file) => "{file.name}: {file.reason}"
    }

    io.report(error_code, "rail-survey: {system.unquoted_line(message)}")
  }
}

// rail-survey JOB READINGS
import cli
import io
import system
import ./analysis { Verdict }
import ./jobs
import ./report
import ./report_rules
import ./sheets

// Fits elevator guide rails to a plumb-line survey, and reports clearances and shims. JOB is a JSON
// file and READINGS a CSV file, both in millimeters. Exits with 0 for a pass, 1 for a fail, 2 if a
// file can't be used, and 3 if readings are missing.
data Options { job: cli.File, readings: cli.File }

Options is cli.Cli { job as "JOB", readings as "READINGS" }

type InvalidFile { name: Text, reason: Text }

const error_code: u8 = 2

table exit_code(verdict: Verdict) -> u8 {
  :passed     => 0
  :failed     => 1
  :incomplete => 3
}

fn run(options: Options) -> u8 {
  // What's printed, and the exit code, come from one analysis of the two files that were named.
  claim never uses files except [files.read]
  claim if succeeds {
    any io.read_text(job_path, _) returned job_text {
      job_path == options.job.path() and any io.read_text(readings_path, _) returned readings_text {
        readings_path == options.readings.path()
          and jobs.parse(job_text) returns job
          and sheets.parse(job, readings_text) returns sheet
          and io.printed() == report.compose(job, analysis.analyze(job, sheet)).text()
          and result == match analysis.analyze(job, sheet).verdict {
            :passed => 0
            :failed => 1
            :incomplete => 3
          }
      }
    }
  }

  // The harm: a survey is turned away with no verdict, although nothing is wrong with its files.
  claim if fails {
    io.read_text(_, _) failed _
      or jobs.parse(_) failed _
      or sheets.parse(_, _) failed _
      or io.write_stdout(_) failed _
  }

  // The harm: a script goes ahead on the exit code, while the report says not to.
  claim if succeeds {
    io.printed() is some(printed) and printed.starts_with("PASS") == (result == 0)
  }

  job_text = io.read_text(options.job.path())
  job = jobs.parse(job_text) catch e {
    fail InvalidFile { name: options.job.text(), reason: "{e}" }
  }

  readings_text = io.read_text(options.readings.path())
  sheet = sheets.parse(job, readings_text) catch e {
    fail InvalidFile { name: options.readings.text(), reason: "{e}" }
  }

  outcome = analysis.analyze(job, sheet)
  text = report.render(job, outcome)
  prove text == report.compose(job, outcome).text()
  prove text[0] == report_rules.verdict_word(outcome.verdict)[0]
  prove text.starts_with("PASS") == (outcome.verdict == :passed)
  io.write_stdout(text)
  exit_code(outcome.verdict)
}

fn main() -> u8 {
  // Once the command line is read, it's run once, and its exit code is passed on or else is 2.
  claim run.calls.size <= 1
  claim before run(given) {
    any cli.read<Options>(_, _, _, _, _) returned options { given == options }
  }

  claim cli.read<Options>(_, _, _, _, _) failed _
    or (run failed _ and result == 2)
    or any run(_) returned code { result == code }
  claim never uses Stdout except [run, cli.read, cli.report]

  options = cli.read<Options>("rail-survey") catch e { return cli.report(e) }
  run(options) catch failure {
    message = match failure {
      io.Error(e) => "{e.unquoted()}"
      InvalidFile(file) => "{file.name}: {file.reason}"
    }

    io.report(error_code, "rail-survey: {system.unquoted_line(message)}")
  }
}

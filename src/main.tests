// These tests run the real main on a simulated machine. Those here are about the command line and
// its streams. The rest are in end_to_end/, a file for each subject.
import server/scenarios { CommandResult, run_command, start_command, write_file }
import ./end_to_end/inputs { Files, example }
import ./samples

const example_report: Str = embed "../example/report.txt"
pub const example_result = CommandResult { stdout: example_report }

pub fn with_example(scene: fn()) {
  files = [("job.json", samples.job_text.bytes), ("readings.csv", samples.readings_text.bytes)]
  scenarios.run(main, autostart: false, files: files, scene)
}

// Writes both files, and runs the command on them.
pub fn run_on(files: Files) -> CommandResult {
  write_file("job.json", files.job_text())
  write_file("readings.csv", files.readings)
  run_command("job.json readings.csv")
}

test "the example passes" with scenarios {
  with_example(() => {
    expect run_command("job.json readings.csv") == example_result
  })
}

test "a file that can't be used gives no report" with scenarios {
  with_example(() => {
    expect run_command("job.json lost.csv")
      == CommandResult { exit_code: 2, stderr: "rail-survey: lost.csv: no such file or folder\n" }
    expect run_on(example().edited("G,", "\u{1b}G,")) == CommandResult {
      exit_code: 2,
      stderr: "rail-survey: readings.csv: line 2: the job has no floor \"\\x1bG\"\n",
    }

    write_file("job.json", samples.job_text.replace(`"min": 2`, `"min": 26`))
    expect run_command("job.json readings.csv") == CommandResult {
      exit_code: 2,
      stderr: "rail-survey: job.json: \"shims\": min is above max\n",
    }

    expect run_command("job.json").exit_code == 2
  })
}

test "a report that couldn't be written isn't a pass" with scenarios {
  with_example(() => {
    process = start_command("job.json readings.csv")
    process.close_output()
    expect process.wait_for_exit(1m) == 2
  })
}

test "the files that are named are the ones that are judged" with scenarios {
  with_example(() => {
    write_file("wide.json", samples.job_text.replace(`"front": 30`, `"front": 50`))
    write_file("sides.csv", "floor,A left,B right\nG,150,150\n1,180,150\n")
    for files in ["wide.json readings.csv", "job.json sides.csv"] {
      result = run_command(files)
      expect result.exit_code == 1 and result.stdout.starts_with("FAIL: ")
    }

    expect run_command("readings.csv job.json").exit_code == 2
  })
}

// These tests run the real main on a simulated machine.
import server/scenarios { CommandResult, run_command, start_command, write_file }
import ./samples

const example_report: Str = embed "../example/report.txt"

fn with_example(scene: fn()) {
  files = [("job.json", samples.job_text.bytes), ("readings.csv", samples.readings_text.bytes)]
  scenarios.run(main, autostart: false, files: files, scene)
}

fn run_with(readings: Str) -> CommandResult {
  write_file("readings.csv", readings)
  run_command("job.json readings.csv")
}

// Runs the example with one edit to its readings.
fn run_edited(from: Str, to: Str) -> CommandResult {
  run_with(samples.readings_text.replace(from, to))
}

// Cuts the example's job down to three floors, and makes each of these edits to it.
fn write_short_job(edits: [(Str, Str)]) {
  var text = samples.job_text.replace(`, "3", "4"`, "")
  for (from, to) in edits { text = text.replace(from, to) }
  write_file("job.json", text)
}

const short_readings = """
  floor,A left,A front,A back,B right,B front,B back
  G,150,100,1700,150,101,1702
  1,148,102,1698,153,103,1699
  2,145,104,1695,155,104,1696.5
  """

fn too_wide(readings: Str, limit: Str) -> CommandResult {
  reason = "{readings}, which differ by more than the max_spread of {limit} mm"
  CommandResult { exit_code: 2, stderr: "rail-survey: readings.csv: {reason}\n" }
}

test "the example passes" with scenarios {
  with_example(() => {
    expect run_command("job.json readings.csv") == CommandResult { stdout: example_report }
  })
}

test "one tight floor fails, and is named with its side and shortfall" with scenarios {
  with_example(() => {
    result = run_edited("1696.5", "1677")
    expect result.exit_code == 1
    expect result.stdout.starts_with("""
      FAIL: no rail position within the shim limits gives every floor its clearances.

      The shaft is too small, wherever the rails go:
        by 7.0 mm between floor 4, front (wire B) and floor 2, back (wire B)

      Too tight, at the best position:
        floor 2, back (wire B): short by 3.5 mm
        floor 4, front (wire B): short by 3.5 mm
        floor 4, front (wire A): short by 2.5 mm
        floor 3, front (wire B): short by 1.5 mm
        floor 3, front (wire A): short by 0.5 mm

      """)
  })
}

test "the report says when no position suits the shims, and still names tight floors"
    with scenarios {
  with_example(() => {
    result = run_edited("2,145", "2,112")
    expect result.exit_code == 1
    expect result.stdout.starts_with("""
      FAIL: no rail position keeps every bracket within the shim limits.

      Brackets in conflict, with shims of 2.0 to 25.0 mm:
        the left bracket at floor 2 needs the rails 21.0 mm further right
        than the left bracket at floor 4 allows

      The shaft is too small, wherever the rails go:
        by 2.0 mm between floor 2, left (wire A) and floor 4, right (wire B)

      Too tight, even if the shim limits are set aside:
        floor 2, left (wire A): short by 1.0 mm
        floor 4, right (wire B): short by 1.0 mm

      """)
  })
}

test "an empty cell, a lost row or a lost column doesn't pass" with scenarios {
  with_example(() => {
    cell = run_edited("1696.5", "")
    expect cell.exit_code == 3
    expect cell.stdout.starts_with("""
      INCOMPLETE: 1 reading is missing, so the survey can't pass.

      Missing readings:
        floor 2, back (wire B)

      """)

    row = run_edited("4,156,97,1705,146,96,1706\n", "")
    expect row.exit_code == 3 and row.stdout.starts_with("INCOMPLETE: 6 readings are missing, so")

    columns = run_with("floor,A left,A front,B right\nG,150,100,150\n")
    expect columns.exit_code == 3 and columns.stdout.contains("the rails can't be placed")
  })
}

test "a blank row doesn't stop a survey from being judged" with scenarios {
  with_example(() => {
    expect run_with(samples.readings_text + " \n") == CommandResult { stdout: example_report }
    expect run_edited("\n2,", "\n,,\n2,") == CommandResult { stdout: example_report }
    expect run_with(",,,,,,\n" + samples.readings_text) == CommandResult { stdout: example_report }
  })
}

test "a no-break or a wide space around a cell is ignored, like any other" with scenarios {
  with_example(() => {
    expect run_edited("1696.5", "1696.5\u{a0}") == CommandResult { stdout: example_report }
    expect run_edited("G,", "G\u{3000},") == CommandResult { stdout: example_report }
    expect run_edited("1696.5", "\u{a0}").stdout.starts_with("INCOMPLETE: 1 reading is missing")
  })
}

test "a file that can't be used gives no report" with scenarios {
  with_example(() => {
    expect run_command("job.json lost.csv")
      == CommandResult { exit_code: 2, stderr: "rail-survey: lost.csv: no such file or folder\n" }
    expect run_edited("G,", "\u{1b}G,") == CommandResult {
      exit_code: 2,
      stderr: "rail-survey: readings.csv: line 2: the job has no floor \"\\x1bG\"\n",
    }

    write_file("job.json", samples.job_text.replace(`"min": 2`, `"min": 26`))
    expect run_command("job.json readings.csv") == CommandResult {
      exit_code: 2,
      stderr: "rail-survey: job.json: \"shims\": min is above max\n",
    }

    expect run_command("job.json").exit_code == 2
  })
}

test "a report that couldn't be written isn't a pass" with scenarios {
  with_example(() => {
    process = start_command("job.json readings.csv")
    process.close_output()
    expect process.wait_for_exit(1m) == 2
  })
}

test "the files that are named are the ones that are judged" with scenarios {
  with_example(() => {
    write_file("wide.json", samples.job_text.replace(`"front": 30`, `"front": 50`))
    write_file("sides.csv", "floor,A left,B right\nG,150,150\n1,180,150\n")
    for files in ["wide.json readings.csv", "job.json sides.csv"] {
      result = run_command(files)
      expect result.exit_code == 1 and result.stdout.starts_with("FAIL: ")
    }

    expect run_command("readings.csv job.json").exit_code == 2
  })
}

test "a wire that's 100.1 mm from the center line gets a warning, and one at 100.0 doesn't"
    with scenarios {
  with_example(() => {
    write_short_job([(`0, "walls": ["left"`, `587.5, "walls": ["left"`), (`"y": 0`, `"y": 787.6`)])
    result = run_with("""
      floor,A left,A front,A back,B right,B front,B back
      G,150,687.5,1112.5,150,888.6,914.4
      1,148,689.5,1110.5,153,890.6,911.4
      2,145,691.5,1107.5,155,891.6,908.9
      """)
    expect result.exit_code == 0
    expect result.stdout == """
      PASS: every floor has its clearances, and every bracket is within the shim limits.

      Rail position in mm:
        From    Left rail's tip  Right rail's tip  Center line
        origin  x = 27.5         x = 1477.5        y = 687.5
        wire A  27.5 right       1477.5 right      100.0 back
        wire B  1472.5 left      22.5 left         100.1 forward
        The tips are 1450.0 apart.
        The tightest point is floor G, front (wire A), with 7.5 to spare.

      Clearance in mm:
        Floor           Left          Right         Front           Back
        G      202.5 (+22.5)  197.5 (+17.5)   37.5 (+7.5)  262.5 (+12.5)
        1      200.5 (+20.5)  200.5 (+20.5)   39.5 (+9.5)  260.5 (+10.5)
        2      197.5 (+17.5)  202.5 (+22.5)  41.5 (+11.5)   257.5 (+7.5)
        The required gaps are left 180.0, right 180.0, front 30.0, back 250.0.
        What's left over is in parentheses.

      Shims in mm:
        Floor  Left  Right
        G      15.5   10.5
        1      13.5   13.5
        2      10.5   15.5
        The limits are 2.0 to 25.0.
        Wire B is 100.1 from the center line, so check the right shims at the brackets.

      """
  })
}

test "a placeholder or a mistyped reading is refused" with scenarios {
  with_example(() => {
    write_short_job([])
    expect run_with(short_readings.replace("1698", "9999").replace("1699", "9999"))
      == too_wide("A back is 1695.0 at floor 2 and 9999.0 at floor 1", "300.0")
    expect run_with(short_readings.replace("1696.5", "16770"))
      == too_wide("B back is 1699.0 at floor 1 and 16770.0 at floor 2", "300.0")
  })
}

test "readings that differ by 300.0 mm are accepted, and by 300.1 are refused" with scenarios {
  with_example(() => {
    write_short_job([])
    expect run_with(short_readings.replace("1702", "1996.6"))
      == too_wide("B back is 1696.5 at floor 2 and 1996.6 at floor G", "300.0")

    result = run_with(short_readings.replace("1702", "1996.5"))
    expect result.exit_code == 0
    expect result.stdout == """
      PASS: every floor has its clearances, and every bracket is within the shim limits.

      Rail position in mm:
        From    Left rail's tip  Right rail's tip  Center line
        origin  x = 27.5         x = 1477.5        y = 687.5
        wire A  27.5 right       1477.5 right      687.5 back
        wire B  1472.5 left      22.5 left         687.5 back
        The tips are 1450.0 apart.
        The tightest point is floor G, front (wire A), with 7.5 to spare.

      Clearance in mm:
        Floor           Left          Right         Front           Back
        G      202.5 (+22.5)  197.5 (+17.5)   37.5 (+7.5)  262.5 (+12.5)
        1      200.5 (+20.5)  200.5 (+20.5)   39.5 (+9.5)  260.5 (+10.5)
        2      197.5 (+17.5)  202.5 (+22.5)  41.5 (+11.5)   257.5 (+7.5)
        The required gaps are left 180.0, right 180.0, front 30.0, back 250.0.
        What's left over is in parentheses.

      Shims in mm:
        Floor  Left  Right
        G      15.5   10.5
        1      13.5   13.5
        2      10.5   15.5
        The limits are 2.0 to 25.0.
        Wire A is 687.5 from the center line, so check the left shims at the brackets.
        Wire B is 687.5 from the center line, so check the right shims at the brackets.

      """
  })
}

test "a shaft with a beam is refused, and is judged once the job allows for it" with scenarios {
  with_example(() => {
    readings = short_readings.replace("1699", "1300")
    write_short_job([])
    expect run_with(readings)
      == too_wide("B back is 1300.0 at floor 1 and 1702.0 at floor G", "300.0")

    write_short_job([(`"car"`, `"max_spread": 500, "car"`)])
    result = run_with(readings)
    expect result.exit_code == 1
    expect result.stdout == """
      FAIL: no rail position within the shim limits gives every floor its clearances.

      The shaft is too small, wherever the rails go:
        by 380.0 mm between floor G, front (wire A) and floor 1, back (wire B)

      Too tight, at the best position:
        floor G, front (wire A): short by 190.0 mm
        floor 1, back (wire B): short by 190.0 mm
        floor G, front (wire B): short by 189.0 mm
        floor 1, front (wire A): short by 188.0 mm
        floor 1, front (wire B): short by 187.0 mm
        floor 2, front (wire A): short by 186.0 mm
        floor 2, front (wire B): short by 186.0 mm

      Rail position in mm (not for installation: the survey failed):
        From    Left rail's tip  Right rail's tip  Center line
        origin  x = 27.5         x = 1477.5        y = 490.0
        wire A  27.5 right       1477.5 right      490.0 back
        wire B  1472.5 left      22.5 left         490.0 back
        The tips are 1450.0 apart.

      Clearance in mm (not for installation: the survey failed):
        Floor           Left          Right            Front            Back
        G      202.5 (+22.5)  197.5 (+17.5)  -160.0 (-190.0)  460.0 (+210.0)  TOO TIGHT
        1      200.5 (+20.5)  200.5 (+20.5)  -158.0 (-188.0)   60.0 (-190.0)  TOO TIGHT
        2      197.5 (+17.5)  202.5 (+22.5)  -156.0 (-186.0)  455.0 (+205.0)  TOO TIGHT
        The required gaps are left 180.0, right 180.0, front 30.0, back 250.0.
        What's left over is in parentheses.

      Shims in mm (not for installation: the survey failed):
        Floor  Left  Right
        G      15.5   10.5
        1      13.5   13.5
        2      10.5   15.5
        The limits are 2.0 to 25.0.
        Wire A is 490.0 from the center line, so check the left shims at the brackets.
        Wire B is 490.0 from the center line, so check the right shims at the brackets.

      """
  })
}

test "the job may ask for a smaller spread" with scenarios {
  with_example(() => {
    write_short_job([(`"car"`, `"max_spread": 5, "car"`)])
    expect run_with(short_readings.replace("G,150", "G,150.1"))
      == too_wide("A left is 145.0 at floor 2 and 150.1 at floor G", "5.0")
  })
}

test "an empty cell doesn't widen the spread" with scenarios {
  with_example(() => {
    write_short_job([(`"car"`, `"max_spread": 10, "car"`), (`"y": 0`, `"y": 700`)])
    result = run_with("""
      floor,A left,A front,A back,B right,B front,B back
      G,150,800,1000,150,801,1002
      1,148,802,,153,803,999
      2,145,804,995,155,804,996.5
      """)
    expect result.exit_code == 3
    expect result.stdout == """
      INCOMPLETE: 1 reading is missing, so the survey can't pass.

      Missing readings:
        floor 1, back (wire A)

      Rail position in mm (provisional: readings are missing):
        From    Left rail's tip  Right rail's tip  Center line
        origin  x = 27.5         x = 1477.5        y = 687.5
        wire A  27.5 right       1477.5 right      12.5 forward
        wire B  1472.5 left      22.5 left         12.5 forward
        The tips are 1450.0 apart.
        The tightest point is floor G, front (wire A), with 7.5 to spare.

      Clearance in mm (provisional: readings are missing):
        Floor           Left          Right         Front           Back
        G      202.5 (+22.5)  197.5 (+17.5)   37.5 (+7.5)  262.5 (+12.5)
        1      200.5 (+20.5)  200.5 (+20.5)   39.5 (+9.5)        missing
        2      197.5 (+17.5)  202.5 (+22.5)  41.5 (+11.5)   257.5 (+7.5)
        The required gaps are left 180.0, right 180.0, front 30.0, back 250.0.
        What's left over is in parentheses.

      Shims in mm (provisional: readings are missing):
        Floor  Left  Right
        G      15.5   10.5
        1      13.5   13.5
        2      10.5   15.5
        The limits are 2.0 to 25.0.

      """
  })
}

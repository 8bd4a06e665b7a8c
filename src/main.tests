// These tests run the real main on a simulated machine.
import server/scenarios { CommandResult, run_command, start_command, write_file }
import ./end_to_end/inputs { Files, example, shaft_of, three_floors }
import ./jobs { Wire }
import ./samples

const example_report: Str = embed "../example/report.txt"
const example_result = CommandResult { stdout: example_report }

fn with_example(scene: fn()) {
  files = [("job.json", samples.job_text.bytes), ("readings.csv", samples.readings_text.bytes)]
  scenarios.run(main, autostart: false, files: files, scene)
}

// Writes both files, and runs the command on them.
fn run_on(files: Files) -> CommandResult {
  write_file("job.json", files.job_text())
  write_file("readings.csv", files.readings)
  run_command("job.json readings.csv")
}

fn too_wide(readings: Str, limit: Str) -> CommandResult {
  reason = "{readings}, which differ by more than the max_spread of {limit} mm"
  CommandResult { exit_code: 2, stderr: "rail-survey: readings.csv: {reason}\n" }
}

test "the example passes" with scenarios {
  with_example(() => {
    expect run_command("job.json readings.csv") == example_result
  })
}

test "one tight floor fails, and is named with its side and shortfall" with scenarios {
  with_example(() => {
    result = run_on(example().edited("1696.5", "1677"))
    expect result.exit_code == 1
    expect result.stdout.starts_with("""
      FAIL: no rail position within the shim limits gives every floor its clearances.

      The shaft is too small, wherever the rails go:
        by 7.0 mm between floor 4, front (wire B) and floor 2, back (wire B)
        by 3.0 mm between floor G, front (wire A) and floor 2, back (wire B)
        by 2.0 mm between floor G, front (wire B) and floor 2, back (wire B)
        by 1.0 mm between floor 1, front (wire A) and floor 2, back (wire B)

      Too tight, at the best position:
        floor 2, back (wire B): short by 3.5 mm
        floor 4, front (wire B): short by 3.5 mm
        floor 4, front (wire A): short by 2.5 mm
        floor 3, front (wire B): short by 1.5 mm
        floor 3, front (wire A): short by 0.5 mm

      """)
  })
}

test "the report says when no position suits the shims, and still names tight floors"
    with scenarios {
  with_example(() => {
    result = run_on(example().edited("2,145", "2,112"))
    expect result.exit_code == 1
    expect result.stdout.starts_with("""
      FAIL: no rail position keeps every bracket within the shim limits.

      Brackets in conflict, with shims of 2.0 to 25.0 mm:
        the left bracket at floor 2 needs the rails 21.0 mm further right
        than the left bracket at floor 4 allows

      The shaft is too small, wherever the rails go:
        by 2.0 mm between floor 2, left (wire A) and floor 4, right (wire B)

      Too tight, even if the shim limits are set aside:
        floor 2, left (wire A): short by 1.0 mm
        floor 4, right (wire B): short by 1.0 mm

      """)
  })
}

test "an empty cell, a lost row or a lost column doesn't pass" with scenarios {
  with_example(() => {
    cell = run_on(example().edited("1696.5", ""))
    expect cell.exit_code == 3
    expect cell.stdout.starts_with("""
      INCOMPLETE: 1 reading is missing, so the survey can't pass.

      Missing readings:
        floor 2, back (wire B)

      """)

    row = run_on(example().edited("4,156,97,1705,146,96,1706\n", ""))
    expect row.exit_code == 3 and row.stdout.starts_with("INCOMPLETE: 6 readings are missing, so")

    readings = "floor,A left,A front,B right\nG,150,100,150\n"
    columns = run_on(Files { ..example(), readings })
    expect columns.exit_code == 3 and columns.stdout.contains("the rails can't be placed")
  })
}

test "a blank row doesn't stop a survey from being judged" with scenarios {
  with_example(() => {
    expect run_on(Files { ..example(), readings: samples.readings_text + " \n" }) == example_result
    expect run_on(example().edited("\n2,", "\n,,\n2,")) == example_result
    expect run_on(Files { ..example(), readings: ",,,,,,\n" + samples.readings_text })
      == example_result
  })
}

test "a no-break or a wide space around a cell is ignored, like any other" with scenarios {
  with_example(() => {
    expect run_on(example().edited("1696.5", "1696.5\u{a0}")) == example_result
    expect run_on(example().edited("G,", "G\u{3000},")) == example_result
    expect run_on(example().edited("1696.5", "\u{a0}")).stdout
      .starts_with("INCOMPLETE: 1 reading is missing")
  })
}

test "a file that can't be used gives no report" with scenarios {
  with_example(() => {
    expect run_command("job.json lost.csv")
      == CommandResult { exit_code: 2, stderr: "rail-survey: lost.csv: no such file or folder\n" }
    expect run_on(example().edited("G,", "\u{1b}G,")) == CommandResult {
      exit_code: 2,
      stderr: "rail-survey: readings.csv: line 2: the job has no floor \"\\x1bG\"\n",
    }

    write_file("job.json", samples.job_text.replace(`"min": 2`, `"min": 26`))
    expect run_command("job.json readings.csv") == CommandResult {
      exit_code: 2,
      stderr: "rail-survey: job.json: \"shims\": min is above max\n",
    }

    expect run_command("job.json").exit_code == 2
  })
}

test "a report that couldn't be written isn't a pass" with scenarios {
  with_example(() => {
    process = start_command("job.json readings.csv")
    process.close_output()
    expect process.wait_for_exit(1m) == 2
  })
}

test "the files that are named are the ones that are judged" with scenarios {
  with_example(() => {
    write_file("wide.json", samples.job_text.replace(`"front": 30`, `"front": 50`))
    write_file("sides.csv", "floor,A left,B right\nG,150,150\n1,180,150\n")
    for files in ["wide.json readings.csv", "job.json sides.csv"] {
      result = run_command(files)
      expect result.exit_code == 1 and result.stdout.starts_with("FAIL: ")
    }

    expect run_command("readings.csv job.json").exit_code == 2
  })
}

test "a wire that's 100.1 mm from the center line gets a warning, and one at 100.0 doesn't"
    with scenarios {
  with_example(() => {
    var files = three_floors()
    files.wires[0].y = 587.5
    files.wires[1].y = 787.6
    files.readings = """
      floor,A left,A front,A back,B right,B front,B back
      G,150,687.5,1112.5,150,888.6,914.4
      1,148,689.5,1110.5,153,890.6,911.4
      2,145,691.5,1107.5,155,891.6,908.9
      """
    result = run_on(files)
    expect result.exit_code == 0
    expect result.stdout == """
      PASS: every floor has its clearances, and every bracket is within the shim limits.

      Rail position in mm:
        From    Left rail's tip  Right rail's tip  Center line
        origin  x = 27.5         x = 1477.5        y = 687.5
        wire A  27.5 right       1477.5 right      100.0 back
        wire B  1472.5 left      22.5 left         100.1 forward
        The tips are 1450.0 apart.
        The tightest point is floor G, front (wire A), with 7.5 to spare.

      Clearance in mm:
        Floor           Left          Right         Front           Back
        G      202.5 (+22.5)  197.5 (+17.5)   37.5 (+7.5)  262.5 (+12.5)
        1      200.5 (+20.5)  200.5 (+20.5)   39.5 (+9.5)  260.5 (+10.5)
        2      197.5 (+17.5)  202.5 (+22.5)  41.5 (+11.5)   257.5 (+7.5)
        The required gaps are left 180.0, right 180.0, front 30.0, back 250.0.
        What's left over is in parentheses.

      Shims in mm:
        Floor  Left  Right
        G      15.5   10.5
        1      13.5   13.5
        2      10.5   15.5
        The limits are 2.0 to 25.0.
        Wire B is 100.1 from the center line, so check the right shims at the brackets.

      """
  })
}

test "a placeholder or a mistyped reading is refused" with scenarios {
  with_example(() => {
    expect run_on(three_floors().edited("1698", "9999").edited("1699", "9999"))
      == too_wide("A back is 1695.0 at floor 2 and 9999.0 at floor 1", "300.0")
    expect run_on(three_floors().edited("1696.5", "16770"))
      == too_wide("B back is 1699.0 at floor 1 and 16770.0 at floor 2", "300.0")
  })
}

test "readings that differ by 300.0 mm are accepted, and by 300.1 are refused" with scenarios {
  with_example(() => {
    expect run_on(three_floors().edited("1702", "1996.6"))
      == too_wide("B back is 1696.5 at floor 2 and 1996.6 at floor G", "300.0")

    result = run_on(three_floors().edited("1702", "1996.5"))
    expect result.exit_code == 0
    expect result.stdout == """
      PASS: every floor has its clearances, and every bracket is within the shim limits.

      Rail position in mm:
        From    Left rail's tip  Right rail's tip  Center line
        origin  x = 27.5         x = 1477.5        y = 687.5
        wire A  27.5 right       1477.5 right      687.5 back
        wire B  1472.5 left      22.5 left         687.5 back
        The tips are 1450.0 apart.
        The tightest point is floor G, front (wire A), with 7.5 to spare.

      Clearance in mm:
        Floor           Left          Right         Front           Back
        G      202.5 (+22.5)  197.5 (+17.5)   37.5 (+7.5)  262.5 (+12.5)
        1      200.5 (+20.5)  200.5 (+20.5)   39.5 (+9.5)  260.5 (+10.5)
        2      197.5 (+17.5)  202.5 (+22.5)  41.5 (+11.5)   257.5 (+7.5)
        The required gaps are left 180.0, right 180.0, front 30.0, back 250.0.
        What's left over is in parentheses.

      Shims in mm:
        Floor  Left  Right
        G      15.5   10.5
        1      13.5   13.5
        2      10.5   15.5
        The limits are 2.0 to 25.0.
        Wire A is 687.5 from the center line, so check the left shims at the brackets.
        Wire B is 687.5 from the center line, so check the right shims at the brackets.

      """
  })
}

test "a shaft with a beam is refused, and is judged once the job allows for it" with scenarios {
  with_example(() => {
    beam = three_floors().edited("1699", "1300")
    expect run_on(beam) == too_wide("B back is 1300.0 at floor 1 and 1702.0 at floor G", "300.0")

    result = run_on(Files { ..beam, max_spread: 500 })
    expect result.exit_code == 1
    expect result.stdout == """
      FAIL: no rail position within the shim limits gives every floor its clearances.

      The shaft is too small, wherever the rails go:
        by 380.0 mm between floor G, front (wire A) and floor 1, back (wire B)

      Too tight, at the best position:
        floor G, front (wire A): short by 190.0 mm
        floor 1, back (wire B): short by 190.0 mm
        floor G, front (wire B): short by 189.0 mm
        floor 1, front (wire A): short by 188.0 mm
        floor 1, front (wire B): short by 187.0 mm
        floor 2, front (wire A): short by 186.0 mm
        floor 2, front (wire B): short by 186.0 mm

      Rail position in mm (not for installation: the survey failed):
        From    Left rail's tip  Right rail's tip  Center line
        origin  x = 27.5         x = 1477.5        y = 490.0
        wire A  27.5 right       1477.5 right      490.0 back
        wire B  1472.5 left      22.5 left         490.0 back
        The tips are 1450.0 apart.

      Clearance in mm (not for installation: the survey failed):
        Floor           Left          Right            Front            Back
        G      202.5 (+22.5)  197.5 (+17.5)  -160.0 (-190.0)  460.0 (+210.0)  TOO TIGHT
        1      200.5 (+20.5)  200.5 (+20.5)  -158.0 (-188.0)   60.0 (-190.0)  TOO TIGHT
        2      197.5 (+17.5)  202.5 (+22.5)  -156.0 (-186.0)  455.0 (+205.0)  TOO TIGHT
        The required gaps are left 180.0, right 180.0, front 30.0, back 250.0.
        What's left over is in parentheses.

      Shims in mm (not for installation: the survey failed):
        Floor  Left  Right
        G      15.5   10.5
        1      13.5   13.5
        2      10.5   15.5
        The limits are 2.0 to 25.0.
        Wire A is 490.0 from the center line, so check the left shims at the brackets.
        Wire B is 490.0 from the center line, so check the right shims at the brackets.

      """
  })
}

test "the job may ask for a smaller spread" with scenarios {
  with_example(() => {
    expect run_on(Files { ..three_floors().edited("G,150", "G,150.1"), max_spread: 5 })
      == too_wide("A left is 145.0 at floor 2 and 150.1 at floor G", "5.0")
  })
}

test "an empty cell doesn't widen the spread" with scenarios {
  with_example(() => {
    var files = Files { ..three_floors(), max_spread: 10 }
    for edit wire in files.wires { wire.y = 700 }
    files.readings = """
      floor,A left,A front,A back,B right,B front,B back
      G,150,800,1000,150,801,1002
      1,148,802,,153,803,999
      2,145,804,995,155,804,996.5
      """
    result = run_on(files)
    expect result.exit_code == 3
    expect result.stdout == """
      INCOMPLETE: 1 reading is missing, so the survey can't pass.

      Missing readings:
        floor 1, back (wire A)

      Rail position in mm (provisional: readings are missing):
        From    Left rail's tip  Right rail's tip  Center line
        origin  x = 27.5         x = 1477.5        y = 687.5
        wire A  27.5 right       1477.5 right      12.5 forward
        wire B  1472.5 left      22.5 left         12.5 forward
        The tips are 1450.0 apart.
        The tightest point is floor G, front (wire A), with 7.5 to spare.

      Clearance in mm (provisional: readings are missing):
        Floor           Left          Right         Front           Back
        G      202.5 (+22.5)  197.5 (+17.5)   37.5 (+7.5)  262.5 (+12.5)
        1      200.5 (+20.5)  200.5 (+20.5)   39.5 (+9.5)        missing
        2      197.5 (+17.5)  202.5 (+22.5)  41.5 (+11.5)   257.5 (+7.5)
        The required gaps are left 180.0, right 180.0, front 30.0, back 250.0.
        What's left over is in parentheses.

      Shims in mm (provisional: readings are missing):
        Floor  Left  Right
        G      15.5   10.5
        1      13.5   13.5
        2      10.5   15.5
        The limits are 2.0 to 25.0.

      """
  })
}

test "walls that wander get mixed sizes, and a list of what to order" with scenarios {
  with_example(() => {
    shaft = shaft_of("""
      G,150,850,150,1050
      1,131,852,168,1048
      2,172,854,131,1047
      3,160,849,141.5,1053
      """)
    result =
      run_on(Files { ..shaft, sizes: `"depths": [120, 80, 160, 100]`, side_gaps: (150, 150) })
    expect result.exit_code == 0
    expect result.stdout == """
      PASS: every floor has its clearances, and every bracket is within the shim limits.

      Rail position in mm:
        From    Left rail's tip  Right rail's tip  Center line
        origin  x = 25.0         x = 1475.0        y = 689.0
        wire A  25.0 right       1475.0 right      11.0 forward
        wire B  1475.0 left      25.0 left         11.0 forward
        The tips are 1450.0 apart.
        The tightest point is floor 1, left (wire A), with 31.0 to spare.

      Clearance in mm:
        Floor           Left          Right         Front           Back
        G      200.0 (+50.0)  200.0 (+50.0)  89.0 (+59.0)  311.0 (+61.0)
        1      181.0 (+31.0)  218.0 (+68.0)  91.0 (+61.0)  309.0 (+59.0)
        2      222.0 (+72.0)  181.0 (+31.0)  93.0 (+63.0)  308.0 (+58.0)
        3      210.0 (+60.0)  191.5 (+41.5)  88.0 (+58.0)  314.0 (+64.0)
        The required gaps are left 150.0, right 150.0, front 30.0, back 250.0.
        What's left over is in parentheses.

      Shims in mm:
        Floor  Left bracket  Left shims  Right bracket  Right shims
        G             100.0        13.0          100.0         13.0
        1              80.0        14.0          120.0         11.0
        2             120.0        15.0           80.0         14.0
        3             120.0         3.0          100.0          4.5
        The limits are 2.0 to 25.0.

      Brackets to order:
        80.0 mm: 2
        100.0 mm: 3
        120.0 mm: 3

      """
  })
}

test "a gap between two sizes holds the rails off center" with scenarios {
  with_example(() => {
    shaft = shaft_of("""
      G,150,850,150,1050
      1,165.5,852,152,1048
      2,150,854,150,1047
      """)
    result = run_on(Files { ..shaft, sizes: `"depths": [70, 100, 130]`, side_gaps: (150, 150) })
    expect result.exit_code == 0
    expect result.stdout == """
      PASS: every floor has its clearances, and every bracket is within the shim limits.

      Rail position in mm:
        From    Left rail's tip  Right rail's tip  Center line
        origin  x = 21.5         x = 1471.5        y = 688.5
        wire A  21.5 right       1471.5 right      11.5 forward
        wire B  1478.5 left      28.5 left         11.5 forward
        The tips are 1450.0 apart.
        The tightest point is floor G, left (wire A), with 46.5 to spare.
        The bracket sizes and shim limits hold the rails 3.5 off center.

      Clearance in mm:
        Floor           Left          Right         Front           Back
        G      196.5 (+46.5)  203.5 (+53.5)  88.5 (+58.5)  311.5 (+61.5)
        1      212.0 (+62.0)  205.5 (+55.5)  90.5 (+60.5)  309.5 (+59.5)
        2      196.5 (+46.5)  203.5 (+53.5)  92.5 (+62.5)  308.5 (+58.5)
        The required gaps are left 150.0, right 150.0, front 30.0, back 250.0.
        What's left over is in parentheses.

      Shims in mm:
        Floor  Left bracket  Left shims  Right bracket  Right shims
        G             100.0         9.5          100.0         16.5
        1             100.0        25.0          100.0         18.5
        2             100.0         9.5          100.0         16.5
        The limits are 2.0 to 25.0.

      Brackets to order:
        100.0 mm: 6

      """
  })
}

test "a survey fails if its sizes hold the car too near a wall, and the order is marked"
    with scenarios {
  with_example(() => {
    shaft = shaft_of("""
      G,160,850,160,1050
      1,160,852,164,1048
      2,160,854,160,1047
      """)
    result = run_on(Files { ..shaft, sizes: `"depths": [70, 100, 130]`, side_gaps: (209.5, 209.5) })
    expect result.exit_code == 1
    expect result.stdout == """
      FAIL: no rail position within the shim limits gives every floor its clearances.

      Too tight, at the best position:
        floor G, right (wire B): short by 1.5 mm
        floor 2, right (wire B): short by 1.5 mm
        The shaft is wide enough, so try other bracket sizes before cutting a side wall.

      Rail position in mm (not for installation: the survey failed):
        From    Left rail's tip  Right rail's tip  Center line
        origin  x = 27.0         x = 1477.0        y = 688.5
        wire A  27.0 right       1477.0 right      11.5 forward
        wire B  1473.0 left      23.0 left         11.5 forward
        The tips are 1450.0 apart.
        The bracket sizes and shim limits hold the rails 2.0 off center.

      Clearance in mm (not for installation: the survey failed):
        Floor          Left         Right         Front           Back
        G      212.0 (+2.5)  208.0 (-1.5)  88.5 (+58.5)  311.5 (+61.5)  TOO TIGHT
        1      212.0 (+2.5)  212.0 (+2.5)  90.5 (+60.5)  309.5 (+59.5)
        2      212.0 (+2.5)  208.0 (-1.5)  92.5 (+62.5)  308.5 (+58.5)  TOO TIGHT
        The required gaps are left 209.5, right 209.5, front 30.0, back 250.0.
        What's left over is in parentheses.

      Shims in mm (not for installation: the survey failed):
        Floor  Left bracket  Left shims  Right bracket  Right shims
        G             100.0        25.0          100.0         21.0
        1             100.0        25.0          100.0         25.0
        2             100.0        25.0          100.0         21.0
        The limits are 2.0 to 25.0.

      Brackets to order (not for installation: the survey failed):
        100.0 mm: 6

      """
  })
}

test "an unmeasured bracket gets no size, and is counted apart in the order" with scenarios {
  with_example(() => {
    shaft = shaft_of("""
      G,150,850,150,1050
      1,,852,168,1048
      2,172,854,131,1047
      """)
    result = run_on(Files { ..shaft, sizes: `"depths": [80, 100, 120]`, side_gaps: (150, 150) })
    expect result.exit_code == 3
    expect result.stdout == """
      INCOMPLETE: 1 reading is missing, so the survey can't pass.

      Missing readings:
        floor 1, left (wire A)

      Rail position in mm (provisional: readings are missing):
        From    Left rail's tip  Right rail's tip  Center line
        origin  x = 15.5         x = 1465.5        y = 688.5
        wire A  15.5 right       1465.5 right      11.5 forward
        wire B  1484.5 left      34.5 left         11.5 forward
        The tips are 1450.0 apart.
        The tightest point is floor G, left (wire A), with 40.5 to spare.

      Clearance in mm (provisional: readings are missing):
        Floor           Left          Right         Front           Back
        G      190.5 (+40.5)  209.5 (+59.5)  88.5 (+58.5)  311.5 (+61.5)
        1            missing  227.5 (+77.5)  90.5 (+60.5)  309.5 (+59.5)
        2      212.5 (+62.5)  190.5 (+40.5)  92.5 (+62.5)  308.5 (+58.5)
        The required gaps are left 150.0, right 150.0, front 30.0, back 250.0.
        What's left over is in parentheses.

      Shims in mm (provisional: readings are missing):
        Floor  Left bracket  Left shims  Right bracket  Right shims
        G             100.0         3.5          120.0          2.5
        1           missing     missing          120.0         20.5
        2             120.0         5.5          100.0          3.5
        The limits are 2.0 to 25.0.

      Brackets to order (provisional: readings are missing):
        100.0 mm: 2
        120.0 mm: 3
        not measured: 1

      """
  })
}

test "a job with both depth and depths, or with a size twice, is refused" with scenarios {
  with_example(() => {
    shaft = shaft_of("G,150,850,150,1050\n1,148,852,153,1048")
    for sizes in [`"depth": 100, "depths": [80, 100]`, `"depths": [80, 100, 80]`] {
      result = run_on(Files { ..shaft, sizes, side_gaps: (150, 150) })
      expect result.exit_code == 2 and result.stdout == "" and result.stderr.contains("depths")
    }
  })
}

test "the fewest brackets that no size fits are named" with scenarios {
  with_example(() => {
    shaft = shaft_of("""
      G,150,850,150,1050
      1,186,852,149,1048
      2,230,854,151,1047
      3,152,849,153,1053
      """)
    result = run_on(Files { ..shaft, sizes: `"depths": [80, 100, 120]`, side_gaps: (150, 150) })
    expect result.exit_code == 1
    expect result.stdout == """
      FAIL: no rail position keeps every bracket within the shim limits.

      Brackets that no size fits, with shims of 2.0 to 25.0 mm:
        the left bracket at floor 2 has 189.0 mm to fill

      Clearance in mm (at best, with the shim limits set aside):
        Floor            Left          Right         Front           Back
        G       199.5 (+49.5)  200.5 (+50.5)  89.0 (+59.0)  311.0 (+61.0)
        1       235.5 (+85.5)  199.5 (+49.5)  91.0 (+61.0)  309.0 (+59.0)
        2      279.5 (+129.5)  201.5 (+51.5)  93.0 (+63.0)  308.0 (+58.0)
        3       201.5 (+51.5)  203.5 (+53.5)  88.0 (+58.0)  314.0 (+64.0)
        The required gaps are left 150.0, right 150.0, front 30.0, back 250.0.
        What's left over is in parentheses.

      """
  })
}

test "no gap is given up to save a special bracket" with scenarios {
  with_example(() => {
    shaft = shaft_of("""
      G,150,850,150,1050
      1,186,852,149,1048
      2,230,854,151,1047
      3,152,849,153,1053
      """)
    result = run_on(Files { ..shaft, sizes: `"depths": [80, 100, 120]`, side_gaps: (198, 198) })
    expect result.exit_code == 1
    expect result.stdout == """
      FAIL: no rail position keeps every bracket within the shim limits.

      Brackets that no size fits, with shims of 2.0 to 25.0 mm:
        the left bracket at floor 1 has 148.5 mm to fill
        the left bracket at floor 2 has 192.5 mm to fill

      Clearance in mm (at best, with the shim limits set aside):
        Floor           Left         Right         Front           Back
        G       199.5 (+1.5)  200.5 (+2.5)  89.0 (+59.0)  311.0 (+61.0)
        1      235.5 (+37.5)  199.5 (+1.5)  91.0 (+61.0)  309.0 (+59.0)
        2      279.5 (+81.5)  201.5 (+3.5)  93.0 (+63.0)  308.0 (+58.0)
        3       201.5 (+3.5)  203.5 (+5.5)  88.0 (+58.0)  314.0 (+64.0)
        The required gaps are left 198.0, right 198.0, front 30.0, back 250.0.
        What's left over is in parentheses.

      """
  })
}

// This shaft is 300 mm deeper than it needs to be.
const deep_rows = """
  G,150,800,150,1300
  1,148,802,153,1298
  2,145,804,155,1295
  3,151,799,149,1303
  """

// Centered in this one, the car has a widest front gap of 42 mm.
const snug_rows = """
  G,150,800,150,1000
  1,148,802,153,998
  2,145,804,155,995
  3,151,799,149,1003
  """

test "the car is brought forward in a deep shaft" with scenarios {
  with_example(() => {
    result = run_on(Files { ..shaft_of(deep_rows), sill_gap: 45 })
    expect result.exit_code == 0
    expect result.stdout == """
      PASS: every floor has its clearances, and every bracket is within the shim limits.

      Rail position in mm:
        From    Left rail's tip  Right rail's tip  Center line
        origin  x = 27.0         x = 1477.0        y = 691.0
        wire A  27.0 right       1477.0 right      9.0 forward
        wire B  1473.0 left      23.0 left         9.0 forward
        The tips are 1450.0 apart.
        The tightest point is floor 3, front (wire A), with 10.0 to spare.
        The rails are brought 147.0 forward, for a widest front gap of 45.0.

      Clearance in mm:
        Floor           Left          Right         Front            Back
        G      202.0 (+22.0)  198.0 (+18.0)  41.0 (+11.0)  559.0 (+309.0)
        1      200.0 (+20.0)  201.0 (+21.0)  43.0 (+13.0)  557.0 (+307.0)
        2      197.0 (+17.0)  203.0 (+23.0)  45.0 (+15.0)  554.0 (+304.0)
        3      203.0 (+23.0)  197.0 (+17.0)  40.0 (+10.0)  562.0 (+312.0)
        The required gaps are left 180.0, right 180.0, front 30.0, back 250.0.
        What's left over is in parentheses.

      Shims in mm:
        Floor  Left  Right
        G      15.0   11.0
        1      13.0   14.0
        2      10.0   16.0
        3      16.0   10.0
        The limits are 2.0 to 25.0.

      """
  })
}

test "the car stays centered if its widest front gap is exactly sill_gap" with scenarios {
  with_example(() => {
    result = run_on(Files { ..shaft_of(snug_rows), sill_gap: 42 })
    expect result.exit_code == 0
    expect result.stdout == """
      PASS: every floor has its clearances, and every bracket is within the shim limits.

      Rail position in mm:
        From    Left rail's tip  Right rail's tip  Center line
        origin  x = 27.0         x = 1477.0        y = 688.0
        wire A  27.0 right       1477.0 right      12.0 forward
        wire B  1473.0 left      23.0 left         12.0 forward
        The tips are 1450.0 apart.
        The tightest point is floor 2, back (wire B), with 7.0 to spare.

      Clearance in mm:
        Floor           Left          Right         Front           Back
        G      202.0 (+22.0)  198.0 (+18.0)   38.0 (+8.0)  262.0 (+12.0)
        1      200.0 (+20.0)  201.0 (+21.0)  40.0 (+10.0)  260.0 (+10.0)
        2      197.0 (+17.0)  203.0 (+23.0)  42.0 (+12.0)   257.0 (+7.0)
        3      203.0 (+23.0)  197.0 (+17.0)   37.0 (+7.0)  265.0 (+15.0)
        The required gaps are left 180.0, right 180.0, front 30.0, back 250.0.
        What's left over is in parentheses.

      Shims in mm:
        Floor  Left  Right
        G      15.0   11.0
        1      13.0   14.0
        2      10.0   16.0
        3      16.0   10.0
        The limits are 2.0 to 25.0.

      """
  })
}

test "the car is brought forward by as little as a tenth" with scenarios {
  with_example(() => {
    result = run_on(Files { ..shaft_of(snug_rows), sill_gap: 41.9 })
    expect result.exit_code == 0
    expect result.stdout == """
      PASS: every floor has its clearances, and every bracket is within the shim limits.

      Rail position in mm:
        From    Left rail's tip  Right rail's tip  Center line
        origin  x = 27.0         x = 1477.0        y = 687.9
        wire A  27.0 right       1477.0 right      12.1 forward
        wire B  1473.0 left      23.0 left         12.1 forward
        The tips are 1450.0 apart.
        The tightest point is floor 3, front (wire A), with 6.9 to spare.
        The rails are brought 0.1 forward, for a widest front gap of 41.9.

      Clearance in mm:
        Floor           Left          Right         Front           Back
        G      202.0 (+22.0)  198.0 (+18.0)   37.9 (+7.9)  262.1 (+12.1)
        1      200.0 (+20.0)  201.0 (+21.0)   39.9 (+9.9)  260.1 (+10.1)
        2      197.0 (+17.0)  203.0 (+23.0)  41.9 (+11.9)   257.1 (+7.1)
        3      203.0 (+23.0)  197.0 (+17.0)   36.9 (+6.9)  265.1 (+15.1)
        The required gaps are left 180.0, right 180.0, front 30.0, back 250.0.
        What's left over is in parentheses.

      Shims in mm:
        Floor  Left  Right
        G      15.0   11.0
        1      13.0   14.0
        2      10.0   16.0
        3      16.0   10.0
        The limits are 2.0 to 25.0.

      """
  })
}

test "any wire may have the widest front gap, and the move ends the section" with scenarios {
  with_example(() => {
    var files = Files { ..shaft_of(deep_rows), sill_gap: 50, sizes: `"depths": [100, 140]` }
    files.wires[1] = Wire { name: "B", x: 1500, y: 720, walls: [:right, :front, :back] }
    files.readings = """
      floor,A left,A front,B right,B front,B back
      G,150,800,150,821,1180
      1,148,802,153,829,1178
      2,163,804,155,823,1175
      3,151,799,149,820,1183
      """
    result = run_on(files)
    expect result.exit_code == 0
    expect result.stdout == """
      PASS: every floor has its clearances, and every bracket is within the shim limits.

      Rail position in mm:
        From    Left rail's tip  Right rail's tip  Center line
        origin  x = 24.0         x = 1474.0        y = 691.0
        wire A  24.0 right       1474.0 right      9.0 forward
        wire B  1476.0 left      26.0 left         29.0 forward
        The tips are 1450.0 apart.
        The tightest point is floor 3, front (wire A), with 10.0 to spare.
        The bracket sizes and shim limits hold the rails 1.5 off center.
        The rails are brought 97.0 forward, for a widest front gap of 50.0.

      Clearance in mm:
        Floor           Left          Right         Front            Back
        G      199.0 (+19.0)  201.0 (+21.0)  41.0 (+11.0)  459.0 (+209.0)
        1      197.0 (+17.0)  204.0 (+24.0)  43.0 (+13.0)  457.0 (+207.0)
        2      212.0 (+32.0)  206.0 (+26.0)  44.0 (+14.0)  454.0 (+204.0)
        3      200.0 (+20.0)  200.0 (+20.0)  40.0 (+10.0)  462.0 (+212.0)
        The required gaps are left 180.0, right 180.0, front 30.0, back 250.0.
        What's left over is in parentheses.

      Shims in mm:
        Floor  Left bracket  Left shims  Right bracket  Right shims
        G             100.0        12.0          100.0         14.0
        1             100.0        10.0          100.0         17.0
        2             100.0        25.0          100.0         19.0
        3             100.0        13.0          100.0         13.0
        The limits are 2.0 to 25.0.

      Brackets to order:
        100.0 mm: 8

      """
  })
}

test "an incomplete survey is brought forward for the readings that it has" with scenarios {
  with_example(() => {
    result = run_on(Files { ..shaft_of(deep_rows).edited("804", ""), sill_gap: 45 })
    expect result.exit_code == 3
    expect result.stdout == """
      INCOMPLETE: 1 reading is missing, so the survey can't pass.

      Missing readings:
        floor 2, front (wire A)

      Rail position in mm (provisional: readings are missing):
        From    Left rail's tip  Right rail's tip  Center line
        origin  x = 27.0         x = 1477.0        y = 693.0
        wire A  27.0 right       1477.0 right      7.0 forward
        wire B  1473.0 left      23.0 left         7.0 forward
        The tips are 1450.0 apart.
        The tightest point is floor 3, front (wire A), with 12.0 to spare.
        The rails are brought 145.0 forward, for a widest front gap of 45.0.

      Clearance in mm (provisional: readings are missing):
        Floor           Left          Right         Front            Back
        G      202.0 (+22.0)  198.0 (+18.0)  43.0 (+13.0)  557.0 (+307.0)
        1      200.0 (+20.0)  201.0 (+21.0)  45.0 (+15.0)  555.0 (+305.0)
        2      197.0 (+17.0)  203.0 (+23.0)       missing  552.0 (+302.0)
        3      203.0 (+23.0)  197.0 (+17.0)  42.0 (+12.0)  560.0 (+310.0)
        The required gaps are left 180.0, right 180.0, front 30.0, back 250.0.
        What's left over is in parentheses.

      Shims in mm (provisional: readings are missing):
        Floor  Left  Right
        G      15.0   11.0
        1      13.0   14.0
        2      10.0   16.0
        3      16.0   10.0
        The limits are 2.0 to 25.0.

      """
  })
}

test "a survey that failed is brought forward too" with scenarios {
  with_example(() => {
    result = run_on(Files { ..shaft_of(deep_rows), sill_gap: 45, side_gaps: (200, 200) })
    expect result.exit_code == 1
    expect result.stdout == """
      FAIL: no rail position within the shim limits gives every floor its clearances.

      The shaft is too small, wherever the rails go:
        by 6.0 mm between floor 2, left (wire A) and floor 3, right (wire B)
        by 3.0 mm between floor 1, left (wire A) and floor 3, right (wire B)
        by 2.0 mm between floor 2, left (wire A) and floor 1, right (wire B)
        by 1.0 mm between floor G, left (wire A) and floor 3, right (wire B)

      Too tight, at the best position:
        floor 2, left (wire A): short by 3.0 mm
        floor 3, right (wire B): short by 3.0 mm
        floor G, right (wire B): short by 2.0 mm

      Rail position in mm (not for installation: the survey failed):
        From    Left rail's tip  Right rail's tip  Center line
        origin  x = 27.0         x = 1477.0        y = 691.0
        wire A  27.0 right       1477.0 right      9.0 forward
        wire B  1473.0 left      23.0 left         9.0 forward
        The tips are 1450.0 apart.
        The rails are brought 147.0 forward, for a widest front gap of 45.0.

      Clearance in mm (not for installation: the survey failed):
        Floor          Left         Right         Front            Back
        G      202.0 (+2.0)  198.0 (-2.0)  41.0 (+11.0)  559.0 (+309.0)  TOO TIGHT
        1      200.0 (+0.0)  201.0 (+1.0)  43.0 (+13.0)  557.0 (+307.0)
        2      197.0 (-3.0)  203.0 (+3.0)  45.0 (+15.0)  554.0 (+304.0)  TOO TIGHT
        3      203.0 (+3.0)  197.0 (-3.0)  40.0 (+10.0)  562.0 (+312.0)  TOO TIGHT
        The required gaps are left 200.0, right 200.0, front 30.0, back 250.0.
        What's left over is in parentheses.

      Shims in mm (not for installation: the survey failed):
        Floor  Left  Right
        G      15.0   11.0
        1      13.0   14.0
        2      10.0   16.0
        3      16.0   10.0
        The limits are 2.0 to 25.0.

      """
  })
}

test "a report with no rail position takes no notice of sill_gap" with scenarios {
  with_example(() => {
    shaft = shaft_of(deep_rows).edited("145", "230")
    result = run_on(Files { ..shaft, sill_gap: 45, sizes: `"depths": [80, 100, 120]` })
    expect result.exit_code == 1
    expect result.stdout == """
      FAIL: no rail position keeps every bracket within the shim limits.

      Brackets that no size fits, with shims of 2.0 to 25.0 mm:
        the left bracket at floor 2 has 193.5 mm to fill

      Clearance in mm (at best, with the shim limits set aside):
        Floor            Left          Right           Front            Back
        G       200.5 (+20.5)  199.5 (+19.5)  188.0 (+158.0)  412.0 (+162.0)
        1       198.5 (+18.5)  202.5 (+22.5)  190.0 (+160.0)  410.0 (+160.0)
        2      280.5 (+100.5)  204.5 (+24.5)  192.0 (+162.0)  407.0 (+157.0)
        3       201.5 (+21.5)  198.5 (+18.5)  187.0 (+157.0)  415.0 (+165.0)
        The required gaps are left 180.0, right 180.0, front 30.0, back 250.0.
        What's left over is in parentheses.

      """
  })
}

test "a sill_gap that's less than the front gap is refused" with scenarios {
  with_example(() => {
    expect run_on(Files { ..shaft_of(deep_rows), sill_gap: 29.9 }) == CommandResult {
      exit_code: 2,
      stderr: "rail-survey: job.json: sill_gap is less than gaps.front\n",
    }
  })
}

test "a front wall that wanders stops the car short of sill_gap, and it still passes"
    with scenarios {
  with_example(() => {
    result = run_on(Files { ..shaft_of(deep_rows).edited("804", "824"), sill_gap: 45 })
    expect result.exit_code == 0
    expect result.stdout.contains("""
        The tightest point is floor 3, front (wire A), with 0.0 to spare.
        The rails are brought 157.0 forward, for a widest front gap of 55.0.
        The sill_gap of 45.0 isn't met: floor 2, front (wire A) has 55.0.

      """)
  })
}

test "sill_gap doesn't add to the shortfalls of a shaft that's too shallow" with scenarios {
  with_example(() => {
    shallow = shaft_of(snug_rows).edited("995", "975").edited("802", "830")
    centered = run_on(shallow)
    expect centered.exit_code == 1

    missed = "  The sill_gap of 30.0 isn't met: floor 1, front (wire A) has 58.0.\n"
    stdout = centered.stdout.replace("\nClearance", "{missed}\nClearance")
    expect run_on(Files { ..shallow, sill_gap: 30 }) == CommandResult { ..centered, stdout }
  })
}

fn too_far_apart(wires: Str, limit: Str) -> CommandResult {
  reason = "{wires}, which is more than the max_spread of {limit} mm"
  CommandResult { exit_code: 2, stderr: "rail-survey: readings.csv: {reason}\n" }
}

test "a wrong sign on a wire's x is refused, and doesn't hide a tight floor" with scenarios {
  with_example(() => {
    result = run_on(example().with_wire_c(700, 700, [850, 848, 790, 851, 856]))
    expect result.exit_code == 1
    expect result.stdout.contains("floor 2, left (wire C): short by 34.0 mm")

    expect run_on(example().with_wire_c(-700, 700, [850, 848, 790, 851, 856]))
      == too_far_apart("A left and C left put the wall 1400.0 apart at floor G", "300.0")
  })
}

test "the job's max_spread holds between wires too" with scenarios {
  with_example(() => {
    expect run_on(Files { ..example().edited("1696.5", "1715.1"), max_spread: 20 })
      == too_far_apart("A back and B back put the wall 20.1 apart at floor 2", "20.0")
  })
}

test "two wires may put a wall exactly max_spread apart" with scenarios {
  with_example(() => {
    result = run_on(example().with_wire_c(0, 1400, [450, 448, 445, 451, 456]))
    expect result.exit_code == 0
    expect result.stdout == """
      PASS: every floor has its clearances, and every bracket is within the shim limits.

      Rail position in mm:
        From    Left rail's tip  Right rail's tip  Center line
        origin  x = 25.5         x = 1475.5        y = 689.5
        wire A  25.5 right       1475.5 right      689.5 back
        wire B  1474.5 left      24.5 left         689.5 back
        wire C  25.5 right       1475.5 right      710.5 forward
        The tips are 1450.0 apart.
        The tightest point is floor 2, back (wire A), with 5.5 to spare.

      Clearance in mm:
        Floor           Left          Right         Front           Back
        G      200.5 (+20.5)  199.5 (+19.5)   39.5 (+9.5)  260.5 (+10.5)
        1      198.5 (+18.5)  202.5 (+22.5)  41.5 (+11.5)   258.5 (+8.5)
        2      195.5 (+15.5)  204.5 (+24.5)  43.5 (+13.5)   255.5 (+5.5)
        3      201.5 (+21.5)  198.5 (+18.5)   37.5 (+7.5)  263.5 (+13.5)
        4      206.5 (+26.5)  195.5 (+15.5)   35.5 (+5.5)  265.5 (+15.5)
        The required gaps are left 180.0, right 180.0, front 30.0, back 250.0.
        What's left over is in parentheses.

      Shims in mm:
        Floor  Left  Right
        G      13.5   12.5
        1      11.5   15.5
        2       8.5   17.5
        3      14.5   11.5
        4      19.5    8.5
        The limits are 2.0 to 25.0.
        Wire A is 689.5 from the center line, so check the left shims at the brackets.
        Wire B is 689.5 from the center line, so check the right shims at the brackets.

      """
  })
}

test "a missed sill_gap is named, even if the car can't move" with scenarios {
  with_example(() => {
    result = run_on(Files { ..example().edited("104,1695", "254,1684"), sill_gap: 45 })
    expect result.exit_code == 0
    expect result.stdout == """
      PASS: every floor has its clearances, and every bracket is within the shim limits.

      Rail position in mm:
        From    Left rail's tip  Right rail's tip  Center line
        origin  x = 25.5         x = 1475.5        y = 684.0
        wire A  25.5 right       1475.5 right      684.0 back
        wire B  1474.5 left      24.5 left         684.0 back
        The tips are 1450.0 apart.
        The tightest point is floor 2, back (wire A), with 0.0 to spare.
        The sill_gap of 45.0 isn't met: floor 2, front (wire A) has 188.0.

      Clearance in mm:
        Floor           Left          Right        Front           Back
        G      200.5 (+20.5)  199.5 (+19.5)  34.0 (+4.0)  266.0 (+16.0)
        1      198.5 (+18.5)  202.5 (+22.5)  36.0 (+6.0)  264.0 (+14.0)
        2      195.5 (+15.5)  204.5 (+24.5)  38.0 (+8.0)   250.0 (+0.0)
        3      201.5 (+21.5)  198.5 (+18.5)  32.0 (+2.0)  269.0 (+19.0)
        4      206.5 (+26.5)  195.5 (+15.5)  30.0 (+0.0)  271.0 (+21.0)
        The required gaps are left 180.0, right 180.0, front 30.0, back 250.0.
        What's left over is in parentheses.

      Shims in mm:
        Floor  Left  Right
        G      13.5   12.5
        1      11.5   15.5
        2       8.5   17.5
        3      14.5   11.5
        4      19.5    8.5
        The limits are 2.0 to 25.0.
        Wire A is 684.0 from the center line, so check the left shims at the brackets.
        Wire B is 684.0 from the center line, so check the right shims at the brackets.

      """
  })
}

test "a missed sill_gap is named after the move, by the first of two equal wires" with scenarios {
  with_example(() => {
    readings = """
      floor,A left,A front,A back,B right,B front,B back
      G,150,100,2000,150,101,2002
      1,148,102,1998,153,103,1999
      2,145,104,1995,155,104,1996.5
      3,151,99,2003,149,98,2004
      4,156,97,2005,146,96,2006
      """
    result = run_on(Files { ..example(), readings, sill_gap: 35 })
    expect result.exit_code == 0
    expect result.stdout == """
      PASS: every floor has its clearances, and every bracket is within the shim limits.

      Rail position in mm:
        From    Left rail's tip  Right rail's tip  Center line
        origin  x = 25.5         x = 1475.5        y = 684.0
        wire A  25.5 right       1475.5 right      684.0 back
        wire B  1474.5 left      24.5 left         684.0 back
        The tips are 1450.0 apart.
        The tightest point is floor 4, front (wire B), with 0.0 to spare.
        The rails are brought 155.5 forward, for a widest front gap of 38.0.
        The sill_gap of 35.0 isn't met: floor 2, front (wire A) has 38.0.

      Clearance in mm:
        Floor           Left          Right        Front            Back
        G      200.5 (+20.5)  199.5 (+19.5)  34.0 (+4.0)  566.0 (+316.0)
        1      198.5 (+18.5)  202.5 (+22.5)  36.0 (+6.0)  564.0 (+314.0)
        2      195.5 (+15.5)  204.5 (+24.5)  38.0 (+8.0)  561.0 (+311.0)
        3      201.5 (+21.5)  198.5 (+18.5)  32.0 (+2.0)  569.0 (+319.0)
        4      206.5 (+26.5)  195.5 (+15.5)  30.0 (+0.0)  571.0 (+321.0)
        The required gaps are left 180.0, right 180.0, front 30.0, back 250.0.
        What's left over is in parentheses.

      Shims in mm:
        Floor  Left  Right
        G      13.5   12.5
        1      11.5   15.5
        2       8.5   17.5
        3      14.5   11.5
        4      19.5    8.5
        The limits are 2.0 to 25.0.
        Wire A is 684.0 from the center line, so check the left shims at the brackets.
        Wire B is 684.0 from the center line, so check the right shims at the brackets.

      """
  })
}

test "a bracket that a nearer wire shows can't fit gets a warning" with scenarios {
  with_example(() => {
    result = run_on(example().with_wire_c(0, 689.5, [150, 148, 130, 151, 156]))
    expect result.exit_code == 0
    expect result.stdout == """
      PASS: every floor has its clearances, and every bracket is within the shim limits.

      Rail position in mm:
        From    Left rail's tip  Right rail's tip  Center line
        origin  x = 31.0         x = 1481.0        y = 689.5
        wire A  31.0 right       1481.0 right      689.5 back
        wire B  1469.0 left      19.0 left         689.5 back
        wire C  31.0 right       1481.0 right      in line
        The tips are 1450.0 apart.
        The tightest point is floor 2, back (wire A), with 5.5 to spare.
        The shim limits of the left bracket at floor 4 hold the rails 2.0 off center.

      Clearance in mm:
        Floor           Left          Right         Front           Back
        G      206.0 (+26.0)  194.0 (+14.0)   39.5 (+9.5)  260.5 (+10.5)
        1      204.0 (+24.0)  197.0 (+17.0)  41.5 (+11.5)   258.5 (+8.5)
        2       186.0 (+6.0)  199.0 (+19.0)  43.5 (+13.5)   255.5 (+5.5)
        3      207.0 (+27.0)  193.0 (+13.0)   37.5 (+7.5)  263.5 (+13.5)
        4      212.0 (+32.0)  190.0 (+10.0)   35.5 (+5.5)  265.5 (+15.5)
        The required gaps are left 180.0, right 180.0, front 30.0, back 250.0.
        What's left over is in parentheses.

      Shims in mm:
        Floor  Left  Right
        G      19.0    7.0
        1      17.0   10.0
        2      14.0   12.0
        3      20.0    6.0
        4      25.0    3.0
        The limits are 2.0 to 25.0.
        Wire A is 689.5 from the center line, so check the left shims at the brackets.
        Wire B is 689.5 from the center line, so check the right shims at the brackets.
        By wire C, the left shims at floor 2 would be -1.0, so check that bracket.

      """
  })
}

test "a bracket that's too shallow for its gap isn't taken for a wall to cut" with scenarios {
  with_example(() => {
    result = run_on(Files { ..example(), side_gaps: (215, 100) })
    expect result.exit_code == 1
    expect result.stdout == """
      FAIL: no rail position within the shim limits gives every floor its clearances.

      Too tight, at the best position:
        floor 2, left (wire A): short by 14.0 mm
        floor 1, left (wire A): short by 11.0 mm
        floor G, left (wire A): short by 9.0 mm
        floor 3, left (wire A): short by 8.0 mm
        floor 4, left (wire A): short by 3.0 mm
        The shaft is wide enough, so try other bracket sizes before cutting a side wall.

      Rail position in mm (not for installation: the survey failed):
        From    Left rail's tip  Right rail's tip  Center line
        origin  x = 31.0         x = 1481.0        y = 689.5
        wire A  31.0 right       1481.0 right      689.5 back
        wire B  1469.0 left      19.0 left         689.5 back
        The tips are 1450.0 apart.
        The shim limits of the left bracket at floor 4 hold the rails 52.0 off center.

      Clearance in mm (not for installation: the survey failed):
        Floor           Left          Right         Front           Back
        G       206.0 (-9.0)  194.0 (+94.0)   39.5 (+9.5)  260.5 (+10.5)  TOO TIGHT
        1      204.0 (-11.0)  197.0 (+97.0)  41.5 (+11.5)   258.5 (+8.5)  TOO TIGHT
        2      201.0 (-14.0)  199.0 (+99.0)  43.5 (+13.5)   255.5 (+5.5)  TOO TIGHT
        3       207.0 (-8.0)  193.0 (+93.0)   37.5 (+7.5)  263.5 (+13.5)  TOO TIGHT
        4       212.0 (-3.0)  190.0 (+90.0)   35.5 (+5.5)  265.5 (+15.5)  TOO TIGHT
        The required gaps are left 215.0, right 100.0, front 30.0, back 250.0.
        What's left over is in parentheses.

      Shims in mm (not for installation: the survey failed):
        Floor  Left  Right
        G      19.0    7.0
        1      17.0   10.0
        2      14.0   12.0
        3      20.0    6.0
        4      25.0    3.0
        The limits are 2.0 to 25.0.
        Wire A is 689.5 from the center line, so check the left shims at the brackets.
        Wire B is 689.5 from the center line, so check the right shims at the brackets.

      """
  })
}

test "other sizes are suggested where one more would pass" with scenarios {
  with_example(() => {
    result = run_on(Files { ..example(), sizes: `"depths": [70, 130]` })
    expect result.exit_code == 1 and result.stdout.count("short by") == 4
    expect result.stdout.contains("so try other bracket sizes before cutting a side wall.\n\nRail")

    expect run_on(Files { ..example(), sizes: `"depths": [70, 100, 130]` }).exit_code == 0
  })
}

test "a bulge is named even if a larger one pushes the car clear of it" with scenarios {
  with_example(() => {
    result = run_on(example().edited("1696.5", "1660").edited("1699", "1675"))
    expect result.exit_code == 1
    expect result.stdout == """
      FAIL: no rail position within the shim limits gives every floor its clearances.

      The shaft is too small, wherever the rails go:
        by 24.0 mm between floor 4, front (wire B) and floor 2, back (wire B)
        by 9.0 mm between floor 4, front (wire B) and floor 1, back (wire B)

      Too tight, at the best position:
        floor 2, back (wire B): short by 12.0 mm
        floor 4, front (wire B): short by 12.0 mm
        floor 4, front (wire A): short by 11.0 mm
        floor 3, front (wire B): short by 10.0 mm
        floor 3, front (wire A): short by 9.0 mm
        floor G, front (wire A): short by 8.0 mm
        floor G, front (wire B): short by 7.0 mm
        floor 1, front (wire A): short by 6.0 mm
        floor 1, front (wire B): short by 5.0 mm
        floor 2, front (wire A): short by 4.0 mm
        floor 2, front (wire B): short by 4.0 mm

      Rail position in mm (not for installation: the survey failed):
        From    Left rail's tip  Right rail's tip  Center line
        origin  x = 25.5         x = 1475.5        y = 672.0
        wire A  25.5 right       1475.5 right      672.0 back
        wire B  1474.5 left      24.5 left         672.0 back
        The tips are 1450.0 apart.

      Clearance in mm (not for installation: the survey failed):
        Floor           Left          Right         Front           Back
        G      200.5 (+20.5)  199.5 (+19.5)   22.0 (-8.0)  278.0 (+28.0)  TOO TIGHT
        1      198.5 (+18.5)  202.5 (+22.5)   24.0 (-6.0)   253.0 (+3.0)  TOO TIGHT
        2      195.5 (+15.5)  204.5 (+24.5)   26.0 (-4.0)  238.0 (-12.0)  TOO TIGHT
        3      201.5 (+21.5)  198.5 (+18.5)  20.0 (-10.0)  281.0 (+31.0)  TOO TIGHT
        4      206.5 (+26.5)  195.5 (+15.5)  18.0 (-12.0)  283.0 (+33.0)  TOO TIGHT
        The required gaps are left 180.0, right 180.0, front 30.0, back 250.0.
        What's left over is in parentheses.

      Shims in mm (not for installation: the survey failed):
        Floor  Left  Right
        G      13.5   12.5
        1      11.5   15.5
        2       8.5   17.5
        3      14.5   11.5
        4      19.5    8.5
        The limits are 2.0 to 25.0.
        Wire A is 672.0 from the center line, so check the left shims at the brackets.
        Wire B is 672.0 from the center line, so check the right shims at the brackets.

      """
  })
}

// The limit on the readings of one column, and then on two wires that read one wall.
import server/scenarios { CommandResult }
import ../main { run_on, with_example }
import ./inputs { Files, example, three_floors }

fn too_wide(readings: Str, limit: Str) -> CommandResult {
  reason = "{readings}, which differ by more than the max_spread of {limit} mm"
  CommandResult { exit_code: 2, stderr: "rail-survey: readings.csv: {reason}\n" }
}

fn too_far_apart(wires: Str, limit: Str) -> CommandResult {
  reason = "{wires}, which is more than the max_spread of {limit} mm"
  CommandResult { exit_code: 2, stderr: "rail-survey: readings.csv: {reason}\n" }
}

test "a placeholder or a mistyped reading is refused" with scenarios {
  with_example(() => {
    expect run_on(three_floors().edited("1698", "9999").edited("1699", "9999"))
      == too_wide("A back is 1695.0 at floor 2 and 9999.0 at floor 1", "300.0")
    expect run_on(three_floors().edited("1696.5", "16770"))
      == too_wide("B back is 1699.0 at floor 1 and 16770.0 at floor 2", "300.0")
  })
}

test "readings that differ by 300.0 mm are accepted, and by 300.1 are refused" with scenarios {
  with_example(() => {
    expect run_on(three_floors().edited("1702", "1996.6"))
      == too_wide("B back is 1696.5 at floor 2 and 1996.6 at floor G", "300.0")

    result = run_on(three_floors().edited("1702", "1996.5"))
    expect result.exit_code == 0
    expect result.stdout == """
      PASS: every floor has its clearances, and every bracket is within the shim limits.

      Rail position in mm:
        From    Left rail's tip  Right rail's tip  Center line
        origin  x = 27.5         x = 1477.5        y = 687.5
        wire A  27.5 right       1477.5 right      687.5 back
        wire B  1472.5 left      22.5 left         687.5 back
        The tips are 1450.0 apart.
        The tightest point is floor G, front (wire A), with 7.5 to spare.

      Clearance in mm:
        Floor           Left          Right         Front           Back
        G      202.5 (+22.5)  197.5 (+17.5)   37.5 (+7.5)  262.5 (+12.5)
        1      200.5 (+20.5)  200.5 (+20.5)   39.5 (+9.5)  260.5 (+10.5)
        2      197.5 (+17.5)  202.5 (+22.5)  41.5 (+11.5)   257.5 (+7.5)
        The required gaps are left 180.0, right 180.0, front 30.0, back 250.0.
        What's left over is in parentheses.

      Shims in mm:
        Floor  Left  Right
        G      15.5   10.5
        1      13.5   13.5
        2      10.5   15.5
        The limits are 2.0 to 25.0.
        Wire A is 687.5 from the center line, so check the left shims at the brackets.
        Wire B is 687.5 from the center line, so check the right shims at the brackets.

      """
  })
}

test "a shaft with a beam is refused, and is judged once the job allows for it" with scenarios {
  with_example(() => {
    beam = three_floors().edited("1699", "1300")
    expect run_on(beam) == too_wide("B back is 1300.0 at floor 1 and 1702.0 at floor G", "300.0")

    result = run_on(Files { ..beam, max_spread: 500 })
    expect result.exit_code == 1
    expect result.stdout == """
      FAIL: no rail position within the shim limits gives every floor its clearances.

      The shaft is too small, wherever the rails go:
        by 380.0 mm between floor G, front (wire A) and floor 1, back (wire B)

      Too tight, at the best position:
        floor G, front (wire A): short by 190.0 mm
        floor 1, back (wire B): short by 190.0 mm
        floor G, front (wire B): short by 189.0 mm
        floor 1, front (wire A): short by 188.0 mm
        floor 1, front (wire B): short by 187.0 mm
        floor 2, front (wire A): short by 186.0 mm
        floor 2, front (wire B): short by 186.0 mm

      Rail position in mm (not for installation: the survey failed):
        From    Left rail's tip  Right rail's tip  Center line
        origin  x = 27.5         x = 1477.5        y = 490.0
        wire A  27.5 right       1477.5 right      490.0 back
        wire B  1472.5 left      22.5 left         490.0 back
        The tips are 1450.0 apart.

      Clearance in mm (not for installation: the survey failed):
        Floor           Left          Right            Front            Back
        G      202.5 (+22.5)  197.5 (+17.5)  -160.0 (-190.0)  460.0 (+210.0)  TOO TIGHT
        1      200.5 (+20.5)  200.5 (+20.5)  -158.0 (-188.0)   60.0 (-190.0)  TOO TIGHT
        2      197.5 (+17.5)  202.5 (+22.5)  -156.0 (-186.0)  455.0 (+205.0)  TOO TIGHT
        The required gaps are left 180.0, right 180.0, front 30.0, back 250.0.
        What's left over is in parentheses.

      Shims in mm (not for installation: the survey failed):
        Floor  Left  Right
        G      15.5   10.5
        1      13.5   13.5
        2      10.5   15.5
        The limits are 2.0 to 25.0.
        Wire A is 490.0 from the center line, so check the left shims at the brackets.
        Wire B is 490.0 from the center line, so check the right shims at the brackets.

      """
  })
}

test "the job may ask for a smaller spread" with scenarios {
  with_example(() => {
    expect run_on(Files { ..three_floors().edited("G,150", "G,150.1"), max_spread: 5 })
      == too_wide("A left is 145.0 at floor 2 and 150.1 at floor G", "5.0")
  })
}

test "an empty cell doesn't widen the spread" with scenarios {
  with_example(() => {
    var files = Files { ..three_floors(), max_spread: 10 }
    for edit wire in files.wires { wire.y = 700 }
    files.readings = """
      floor,A left,A front,A back,B right,B front,B back
      G,150,800,1000,150,801,1002
      1,148,802,,153,803,999
      2,145,804,995,155,804,996.5
      """
    result = run_on(files)
    expect result.exit_code == 3
    expect result.stdout == """
      INCOMPLETE: 1 reading is missing, so the survey can't pass.

      Missing readings:
        floor 1, back (wire A)

      Rail position in mm (provisional: readings are missing):
        From    Left rail's tip  Right rail's tip  Center line
        origin  x = 27.5         x = 1477.5        y = 687.5
        wire A  27.5 right       1477.5 right      12.5 forward
        wire B  1472.5 left      22.5 left         12.5 forward
        The tips are 1450.0 apart.
        The tightest point is floor G, front (wire A), with 7.5 to spare.

      Clearance in mm (provisional: readings are missing):
        Floor           Left          Right         Front           Back
        G      202.5 (+22.5)  197.5 (+17.5)   37.5 (+7.5)  262.5 (+12.5)
        1      200.5 (+20.5)  200.5 (+20.5)   39.5 (+9.5)        missing
        2      197.5 (+17.5)  202.5 (+22.5)  41.5 (+11.5)   257.5 (+7.5)
        The required gaps are left 180.0, right 180.0, front 30.0, back 250.0.
        What's left over is in parentheses.

      Shims in mm (provisional: readings are missing):
        Floor  Left  Right
        G      15.5   10.5
        1      13.5   13.5
        2      10.5   15.5
        The limits are 2.0 to 25.0.

      """
  })
}

test "a wrong sign on a wire's x is refused, and doesn't hide a tight floor" with scenarios {
  with_example(() => {
    result = run_on(example().with_wire_c(700, 700, [850, 848, 790, 851, 856]))
    expect result.exit_code == 1
    expect result.stdout.contains("floor 2, left (wire C): short by 34.0 mm")

    expect run_on(example().with_wire_c(-700, 700, [850, 848, 790, 851, 856]))
      == too_far_apart("A left and C left put the wall 1400.0 apart at floor G", "300.0")
  })
}

test "the job's max_spread holds between wires too" with scenarios {
  with_example(() => {
    expect run_on(Files { ..example().edited("1696.5", "1715.1"), max_spread: 20 })
      == too_far_apart("A back and B back put the wall 20.1 apart at floor 2", "20.0")
  })
}

test "two wires may put a wall exactly max_spread apart" with scenarios {
  with_example(() => {
    result = run_on(example().with_wire_c(0, 1400, [450, 448, 445, 451, 456]))
    expect result.exit_code == 0
    expect result.stdout == """
      PASS: every floor has its clearances, and every bracket is within the shim limits.

      Rail position in mm:
        From    Left rail's tip  Right rail's tip  Center line
        origin  x = 25.5         x = 1475.5        y = 689.5
        wire A  25.5 right       1475.5 right      689.5 back
        wire B  1474.5 left      24.5 left         689.5 back
        wire C  25.5 right       1475.5 right      710.5 forward
        The tips are 1450.0 apart.
        The tightest point is floor 2, back (wire A), with 5.5 to spare.

      Clearance in mm:
        Floor           Left          Right         Front           Back
        G      200.5 (+20.5)  199.5 (+19.5)   39.5 (+9.5)  260.5 (+10.5)
        1      198.5 (+18.5)  202.5 (+22.5)  41.5 (+11.5)   258.5 (+8.5)
        2      195.5 (+15.5)  204.5 (+24.5)  43.5 (+13.5)   255.5 (+5.5)
        3      201.5 (+21.5)  198.5 (+18.5)   37.5 (+7.5)  263.5 (+13.5)
        4      206.5 (+26.5)  195.5 (+15.5)   35.5 (+5.5)  265.5 (+15.5)
        The required gaps are left 180.0, right 180.0, front 30.0, back 250.0.
        What's left over is in parentheses.

      Shims in mm:
        Floor  Left  Right
        G      13.5   12.5
        1      11.5   15.5
        2       8.5   17.5
        3      14.5   11.5
        4      19.5    8.5
        The limits are 2.0 to 25.0.
        Wire A is 689.5 from the center line, so check the left shims at the brackets.
        Wire B is 689.5 from the center line, so check the right shims at the brackets.

      """
  })
}

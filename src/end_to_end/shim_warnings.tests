// The lines that follow the shims table, which change no verdict.
import server/scenarios
import ../main { run_on, with_example }
import ./inputs { example, three_floors }

test "a wire that's 100.1 mm from the center line gets a warning, and one at 100.0 doesn't"
    with scenarios {
  with_example(() => {
    var files = three_floors()
    files.wires[0].y = 587.5
    files.wires[1].y = 787.6
    files.readings = """
      floor,A left,A front,A back,B right,B front,B back
      G,150,687.5,1112.5,150,888.6,914.4
      1,148,689.5,1110.5,153,890.6,911.4
      2,145,691.5,1107.5,155,891.6,908.9
      """
    result = run_on(files)
    expect result.exit_code == 0
    expect result.stdout == """
      PASS: every floor has its clearances, and every bracket is within the shim limits.

      Rail position in mm:
        From    Left rail's tip  Right rail's tip  Center line
        origin  x = 27.5         x = 1477.5        y = 687.5
        wire A  27.5 right       1477.5 right      100.0 back
        wire B  1472.5 left      22.5 left         100.1 forward
        The tips are 1450.0 apart.
        The tightest point is floor G, front (wire A), with 7.5 to spare.

      Clearance in mm:
        Floor           Left          Right         Front           Back
        G      202.5 (+22.5)  197.5 (+17.5)   37.5 (+7.5)  262.5 (+12.5)
        1      200.5 (+20.5)  200.5 (+20.5)   39.5 (+9.5)  260.5 (+10.5)
        2      197.5 (+17.5)  202.5 (+22.5)  41.5 (+11.5)   257.5 (+7.5)
        The required gaps are left 180.0, right 180.0, front 30.0, back 250.0.
        What's left over is in parentheses.

      Shims in mm:
        Floor  Left  Right
        G      15.5   10.5
        1      13.5   13.5
        2      10.5   15.5
        The limits are 2.0 to 25.0.
        Wire B is 100.1 from the center line, so check the right shims at the brackets.

      """
  })
}

test "a bracket that a nearer wire shows can't fit gets a warning" with scenarios {
  with_example(() => {
    result = run_on(example().with_wire_c(0, 689.5, [150, 148, 130, 151, 156]))
    expect result.exit_code == 0
    expect result.stdout == """
      PASS: every floor has its clearances, and every bracket is within the shim limits.

      Rail position in mm:
        From    Left rail's tip  Right rail's tip  Center line
        origin  x = 31.0         x = 1481.0        y = 689.5
        wire A  31.0 right       1481.0 right      689.5 back
        wire B  1469.0 left      19.0 left         689.5 back
        wire C  31.0 right       1481.0 right      in line
        The tips are 1450.0 apart.
        The tightest point is floor 2, back (wire A), with 5.5 to spare.
        The shim limits of the left bracket at floor 4 hold the rails 2.0 off center.

      Clearance in mm:
        Floor           Left          Right         Front           Back
        G      206.0 (+26.0)  194.0 (+14.0)   39.5 (+9.5)  260.5 (+10.5)
        1      204.0 (+24.0)  197.0 (+17.0)  41.5 (+11.5)   258.5 (+8.5)
        2       186.0 (+6.0)  199.0 (+19.0)  43.5 (+13.5)   255.5 (+5.5)
        3      207.0 (+27.0)  193.0 (+13.0)   37.5 (+7.5)  263.5 (+13.5)
        4      212.0 (+32.0)  190.0 (+10.0)   35.5 (+5.5)  265.5 (+15.5)
        The required gaps are left 180.0, right 180.0, front 30.0, back 250.0.
        What's left over is in parentheses.

      Shims in mm:
        Floor  Left  Right
        G      19.0    7.0
        1      17.0   10.0
        2      14.0   12.0
        3      20.0    6.0
        4      25.0    3.0
        The limits are 2.0 to 25.0.
        Wire A is 689.5 from the center line, so check the left shims at the brackets.
        Wire B is 689.5 from the center line, so check the right shims at the brackets.
        By wire C, the left shims at floor 2 would be -1.0, so check that bracket.

      """
  })
}

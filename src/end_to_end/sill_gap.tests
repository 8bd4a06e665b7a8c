// Bringing the car forward, and saying where `sill_gap` isn't met.
import server/scenarios { CommandResult }
import ../jobs { Wire }
import ../main { run_on, with_example }
import ./inputs { Files, example, shaft_of }

// This shaft is 300 mm deeper than it needs to be.
const deep_rows = """
  G,150,800,150,1300
  1,148,802,153,1298
  2,145,804,155,1295
  3,151,799,149,1303
  """

// Centered in this one, the car has a widest front gap of 42 mm.
const snug_rows = """
  G,150,800,150,1000
  1,148,802,153,998
  2,145,804,155,995
  3,151,799,149,1003
  """

test "the car is brought forward in a deep shaft" with scenarios {
  with_example(() => {
    result = run_on(Files { ..shaft_of(deep_rows), sill_gap: 45 })
    expect result.exit_code == 0
    expect result.stdout == """
      PASS: every floor has its clearances, and every bracket is within the shim limits.

      Rail position in mm:
        From    Left rail's tip  Right rail's tip  Center line
        origin  x = 27.0         x = 1477.0        y = 691.0
        wire A  27.0 right       1477.0 right      9.0 forward
        wire B  1473.0 left      23.0 left         9.0 forward
        The tips are 1450.0 apart.
        The tightest point is floor 3, front (wire A), with 10.0 to spare.
        The rails are brought 147.0 forward, for a widest front gap of 45.0.

      Clearance in mm:
        Floor           Left          Right         Front            Back
        G      202.0 (+22.0)  198.0 (+18.0)  41.0 (+11.0)  559.0 (+309.0)
        1      200.0 (+20.0)  201.0 (+21.0)  43.0 (+13.0)  557.0 (+307.0)
        2      197.0 (+17.0)  203.0 (+23.0)  45.0 (+15.0)  554.0 (+304.0)
        3      203.0 (+23.0)  197.0 (+17.0)  40.0 (+10.0)  562.0 (+312.0)
        The required gaps are left 180.0, right 180.0, front 30.0, back 250.0.
        What's left over is in parentheses.

      Shims in mm:
        Floor  Left  Right
        G      15.0   11.0
        1      13.0   14.0
        2      10.0   16.0
        3      16.0   10.0
        The limits are 2.0 to 25.0.

      """
  })
}

test "the car stays centered if its widest front gap is exactly sill_gap" with scenarios {
  with_example(() => {
    result = run_on(Files { ..shaft_of(snug_rows), sill_gap: 42 })
    expect result.exit_code == 0
    expect result.stdout == """
      PASS: every floor has its clearances, and every bracket is within the shim limits.

      Rail position in mm:
        From    Left rail's tip  Right rail's tip  Center line
        origin  x = 27.0         x = 1477.0        y = 688.0
        wire A  27.0 right       1477.0 right      12.0 forward
        wire B  1473.0 left      23.0 left         12.0 forward
        The tips are 1450.0 apart.
        The tightest point is floor 2, back (wire B), with 7.0 to spare.

      Clearance in mm:
        Floor           Left          Right         Front           Back
        G      202.0 (+22.0)  198.0 (+18.0)   38.0 (+8.0)  262.0 (+12.0)
        1      200.0 (+20.0)  201.0 (+21.0)  40.0 (+10.0)  260.0 (+10.0)
        2      197.0 (+17.0)  203.0 (+23.0)  42.0 (+12.0)   257.0 (+7.0)
        3      203.0 (+23.0)  197.0 (+17.0)   37.0 (+7.0)  265.0 (+15.0)
        The required gaps are left 180.0, right 180.0, front 30.0, back 250.0.
        What's left over is in parentheses.

      Shims in mm:
        Floor  Left  Right
        G      15.0   11.0
        1      13.0   14.0
        2      10.0   16.0
        3      16.0   10.0
        The limits are 2.0 to 25.0.

      """
  })
}

test "the car is brought forward by as little as a tenth" with scenarios {
  with_example(() => {
    result = run_on(Files { ..shaft_of(snug_rows), sill_gap: 41.9 })
    expect result.exit_code == 0
    expect result.stdout == """
      PASS: every floor has its clearances, and every bracket is within the shim limits.

      Rail position in mm:
        From    Left rail's tip  Right rail's tip  Center line
        origin  x = 27.0         x = 1477.0        y = 687.9
        wire A  27.0 right       1477.0 right      12.1 forward
        wire B  1473.0 left      23.0 left         12.1 forward
        The tips are 1450.0 apart.
        The tightest point is floor 3, front (wire A), with 6.9 to spare.
        The rails are brought 0.1 forward, for a widest front gap of 41.9.

      Clearance in mm:
        Floor           Left          Right         Front           Back
        G      202.0 (+22.0)  198.0 (+18.0)   37.9 (+7.9)  262.1 (+12.1)
        1      200.0 (+20.0)  201.0 (+21.0)   39.9 (+9.9)  260.1 (+10.1)
        2      197.0 (+17.0)  203.0 (+23.0)  41.9 (+11.9)   257.1 (+7.1)
        3      203.0 (+23.0)  197.0 (+17.0)   36.9 (+6.9)  265.1 (+15.1)
        The required gaps are left 180.0, right 180.0, front 30.0, back 250.0.
        What's left over is in parentheses.

      Shims in mm:
        Floor  Left  Right
        G      15.0   11.0
        1      13.0   14.0
        2      10.0   16.0
        3      16.0   10.0
        The limits are 2.0 to 25.0.

      """
  })
}

test "any wire may have the widest front gap, and the move ends the section" with scenarios {
  with_example(() => {
    var files = Files { ..shaft_of(deep_rows), sill_gap: 50, sizes: `"depths": [100, 140]` }
    files.wires[1] = Wire { name: "B", x: 1500, y: 720, walls: [:right, :front, :back] }
    files.readings = """
      floor,A left,A front,B right,B front,B back
      G,150,800,150,821,1180
      1,148,802,153,829,1178
      2,163,804,155,823,1175
      3,151,799,149,820,1183
      """
    result = run_on(files)
    expect result.exit_code == 0
    expect result.stdout == """
      PASS: every floor has its clearances, and every bracket is within the shim limits.

      Rail position in mm:
        From    Left rail's tip  Right rail's tip  Center line
        origin  x = 24.0         x = 1474.0        y = 691.0
        wire A  24.0 right       1474.0 right      9.0 forward
        wire B  1476.0 left      26.0 left         29.0 forward
        The tips are 1450.0 apart.
        The tightest point is floor 3, front (wire A), with 10.0 to spare.
        The bracket sizes and shim limits hold the rails 1.5 off center.
        The rails are brought 97.0 forward, for a widest front gap of 50.0.

      Clearance in mm:
        Floor           Left          Right         Front            Back
        G      199.0 (+19.0)  201.0 (+21.0)  41.0 (+11.0)  459.0 (+209.0)
        1      197.0 (+17.0)  204.0 (+24.0)  43.0 (+13.0)  457.0 (+207.0)
        2      212.0 (+32.0)  206.0 (+26.0)  44.0 (+14.0)  454.0 (+204.0)
        3      200.0 (+20.0)  200.0 (+20.0)  40.0 (+10.0)  462.0 (+212.0)
        The required gaps are left 180.0, right 180.0, front 30.0, back 250.0.
        What's left over is in parentheses.

      Shims in mm:
        Floor  Left bracket  Left shims  Right bracket  Right shims
        G             100.0        12.0          100.0         14.0
        1             100.0        10.0          100.0         17.0
        2             100.0        25.0          100.0         19.0
        3             100.0        13.0          100.0         13.0
        The limits are 2.0 to 25.0.

      Brackets to order:
        100.0 mm: 8

      """
  })
}

test "an incomplete survey is brought forward for the readings that it has" with scenarios {
  with_example(() => {
    result = run_on(Files { ..shaft_of(deep_rows).edited("804", ""), sill_gap: 45 })
    expect result.exit_code == 3
    expect result.stdout == """
      INCOMPLETE: 1 reading is missing, so the survey can't pass.

      Missing readings:
        floor 2, front (wire A)

      Rail position in mm (provisional: readings are missing):
        From    Left rail's tip  Right rail's tip  Center line
        origin  x = 27.0         x = 1477.0        y = 693.0
        wire A  27.0 right       1477.0 right      7.0 forward
        wire B  1473.0 left      23.0 left         7.0 forward
        The tips are 1450.0 apart.
        The tightest point is floor 3, front (wire A), with 12.0 to spare.
        The rails are brought 145.0 forward, for a widest front gap of 45.0.

      Clearance in mm (provisional: readings are missing):
        Floor           Left          Right         Front            Back
        G      202.0 (+22.0)  198.0 (+18.0)  43.0 (+13.0)  557.0 (+307.0)
        1      200.0 (+20.0)  201.0 (+21.0)  45.0 (+15.0)  555.0 (+305.0)
        2      197.0 (+17.0)  203.0 (+23.0)       missing  552.0 (+302.0)
        3      203.0 (+23.0)  197.0 (+17.0)  42.0 (+12.0)  560.0 (+310.0)
        The required gaps are left 180.0, right 180.0, front 30.0, back 250.0.
        What's left over is in parentheses.

      Shims in mm (provisional: readings are missing):
        Floor  Left  Right
        G      15.0   11.0
        1      13.0   14.0
        2      10.0   16.0
        3      16.0   10.0
        The limits are 2.0 to 25.0.

      """
  })
}

test "a survey that failed is brought forward too" with scenarios {
  with_example(() => {
    result = run_on(Files { ..shaft_of(deep_rows), sill_gap: 45, side_gaps: (200, 200) })
    expect result.exit_code == 1
    expect result.stdout == """
      FAIL: no rail position within the shim limits gives every floor its clearances.

      The shaft is too small, wherever the rails go:
        by 6.0 mm between floor 2, left (wire A) and floor 3, right (wire B)
        by 3.0 mm between floor 1, left (wire A) and floor 3, right (wire B)
        by 2.0 mm between floor 2, left (wire A) and floor 1, right (wire B)
        by 1.0 mm between floor G, left (wire A) and floor 3, right (wire B)

      Too tight, at the best position:
        floor 2, left (wire A): short by 3.0 mm
        floor 3, right (wire B): short by 3.0 mm
        floor G, right (wire B): short by 2.0 mm

      Rail position in mm (not for installation: the survey failed):
        From    Left rail's tip  Right rail's tip  Center line
        origin  x = 27.0         x = 1477.0        y = 691.0
        wire A  27.0 right       1477.0 right      9.0 forward
        wire B  1473.0 left      23.0 left         9.0 forward
        The tips are 1450.0 apart.
        The rails are brought 147.0 forward, for a widest front gap of 45.0.

      Clearance in mm (not for installation: the survey failed):
        Floor          Left         Right         Front            Back
        G      202.0 (+2.0)  198.0 (-2.0)  41.0 (+11.0)  559.0 (+309.0)  TOO TIGHT
        1      200.0 (+0.0)  201.0 (+1.0)  43.0 (+13.0)  557.0 (+307.0)
        2      197.0 (-3.0)  203.0 (+3.0)  45.0 (+15.0)  554.0 (+304.0)  TOO TIGHT
        3      203.0 (+3.0)  197.0 (-3.0)  40.0 (+10.0)  562.0 (+312.0)  TOO TIGHT
        The required gaps are left 200.0, right 200.0, front 30.0, back 250.0.
        What's left over is in parentheses.

      Shims in mm (not for installation: the survey failed):
        Floor  Left  Right
        G      15.0   11.0
        1      13.0   14.0
        2      10.0   16.0
        3      16.0   10.0
        The limits are 2.0 to 25.0.

      """
  })
}

test "a report with no rail position takes no notice of sill_gap" with scenarios {
  with_example(() => {
    shaft = shaft_of(deep_rows).edited("145", "230")
    result = run_on(Files { ..shaft, sill_gap: 45, sizes: `"depths": [80, 100, 120]` })
    expect result.exit_code == 1
    expect result.stdout == """
      FAIL: no rail position keeps every bracket within the shim limits.

      Brackets that no size fits, with shims of 2.0 to 25.0 mm:
        the left bracket at floor 2 has 193.5 mm to fill

      Clearance in mm (at best, with the shim limits set aside):
        Floor            Left          Right           Front            Back
        G       200.5 (+20.5)  199.5 (+19.5)  188.0 (+158.0)  412.0 (+162.0)
        1       198.5 (+18.5)  202.5 (+22.5)  190.0 (+160.0)  410.0 (+160.0)
        2      280.5 (+100.5)  204.5 (+24.5)  192.0 (+162.0)  407.0 (+157.0)
        3       201.5 (+21.5)  198.5 (+18.5)  187.0 (+157.0)  415.0 (+165.0)
        The required gaps are left 180.0, right 180.0, front 30.0, back 250.0.
        What's left over is in parentheses.

      """
  })
}

test "a sill_gap that's less than the front gap is refused" with scenarios {
  with_example(() => {
    expect run_on(Files { ..shaft_of(deep_rows), sill_gap: 29.9 }) == CommandResult {
      exit_code: 2,
      stderr: "rail-survey: job.json: sill_gap is less than gaps.front\n",
    }
  })
}

test "a front wall that wanders stops the car short of sill_gap, and it still passes"
    with scenarios {
  with_example(() => {
    result = run_on(Files { ..shaft_of(deep_rows).edited("804", "824"), sill_gap: 45 })
    expect result.exit_code == 0
    expect result.stdout.contains("""
        The tightest point is floor 3, front (wire A), with 0.0 to spare.
        The rails are brought 157.0 forward, for a widest front gap of 55.0.
        The sill_gap of 45.0 isn't met: floor 2, front (wire A) has 55.0.

      """)
  })
}

test "a missed sill_gap is named after the move, by the first of two equal wires" with scenarios {
  with_example(() => {
    readings = """
      floor,A left,A front,A back,B right,B front,B back
      G,150,100,2000,150,101,2002
      1,148,102,1998,153,103,1999
      2,145,104,1995,155,104,1996.5
      3,151,99,2003,149,98,2004
      4,156,97,2005,146,96,2006
      """
    result = run_on(Files { ..example(), readings, sill_gap: 35 })
    expect result.exit_code == 0
    expect result.stdout == """
      PASS: every floor has its clearances, and every bracket is within the shim limits.

      Rail position in mm:
        From    Left rail's tip  Right rail's tip  Center line
        origin  x = 25.5         x = 1475.5        y = 684.0
        wire A  25.5 right       1475.5 right      684.0 back
        wire B  1474.5 left      24.5 left         684.0 back
        The tips are 1450.0 apart.
        The tightest point is floor 4, front (wire B), with 0.0 to spare.
        The rails are brought 155.5 forward, for a widest front gap of 38.0.
        The sill_gap of 35.0 isn't met: floor 2, front (wire A) has 38.0.

      Clearance in mm:
        Floor           Left          Right        Front            Back
        G      200.5 (+20.5)  199.5 (+19.5)  34.0 (+4.0)  566.0 (+316.0)
        1      198.5 (+18.5)  202.5 (+22.5)  36.0 (+6.0)  564.0 (+314.0)
        2      195.5 (+15.5)  204.5 (+24.5)  38.0 (+8.0)  561.0 (+311.0)
        3      201.5 (+21.5)  198.5 (+18.5)  32.0 (+2.0)  569.0 (+319.0)
        4      206.5 (+26.5)  195.5 (+15.5)  30.0 (+0.0)  571.0 (+321.0)
        The required gaps are left 180.0, right 180.0, front 30.0, back 250.0.
        What's left over is in parentheses.

      Shims in mm:
        Floor  Left  Right
        G      13.5   12.5
        1      11.5   15.5
        2       8.5   17.5
        3      14.5   11.5
        4      19.5    8.5
        The limits are 2.0 to 25.0.
        Wire A is 684.0 from the center line, so check the left shims at the brackets.
        Wire B is 684.0 from the center line, so check the right shims at the brackets.

      """
  })
}

test "a missed sill_gap is named, even if the car can't move" with scenarios {
  with_example(() => {
    result = run_on(Files { ..example().edited("104,1695", "254,1684"), sill_gap: 45 })
    expect result.exit_code == 0
    expect result.stdout == """
      PASS: every floor has its clearances, and every bracket is within the shim limits.

      Rail position in mm:
        From    Left rail's tip  Right rail's tip  Center line
        origin  x = 25.5         x = 1475.5        y = 684.0
        wire A  25.5 right       1475.5 right      684.0 back
        wire B  1474.5 left      24.5 left         684.0 back
        The tips are 1450.0 apart.
        The tightest point is floor 2, back (wire A), with 0.0 to spare.
        The sill_gap of 45.0 isn't met: floor 2, front (wire A) has 188.0.

      Clearance in mm:
        Floor           Left          Right        Front           Back
        G      200.5 (+20.5)  199.5 (+19.5)  34.0 (+4.0)  266.0 (+16.0)
        1      198.5 (+18.5)  202.5 (+22.5)  36.0 (+6.0)  264.0 (+14.0)
        2      195.5 (+15.5)  204.5 (+24.5)  38.0 (+8.0)   250.0 (+0.0)
        3      201.5 (+21.5)  198.5 (+18.5)  32.0 (+2.0)  269.0 (+19.0)
        4      206.5 (+26.5)  195.5 (+15.5)  30.0 (+0.0)  271.0 (+21.0)
        The required gaps are left 180.0, right 180.0, front 30.0, back 250.0.
        What's left over is in parentheses.

      Shims in mm:
        Floor  Left  Right
        G      13.5   12.5
        1      11.5   15.5
        2       8.5   17.5
        3      14.5   11.5
        4      19.5    8.5
        The limits are 2.0 to 25.0.
        Wire A is 684.0 from the center line, so check the left shims at the brackets.
        Wire B is 684.0 from the center line, so check the right shims at the brackets.

      """
  })
}

test "sill_gap doesn't add to the shortfalls of a shaft that's too shallow" with scenarios {
  with_example(() => {
    shallow = shaft_of(snug_rows).edited("995", "975").edited("802", "830")
    centered = run_on(shallow)
    expect centered.exit_code == 1

    missed = "  The sill_gap of 30.0 isn't met: floor 1, front (wire A) has 58.0.\n"
    stdout = centered.stdout.replace("\nClearance", "{missed}\nClearance")
    expect run_on(Files { ..shallow, sill_gap: 30 }) == CommandResult { ..centered, stdout }
  })
}

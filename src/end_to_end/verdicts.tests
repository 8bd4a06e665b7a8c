// Surveys that don't pass: tight floors, brackets in conflict and missing readings.
import server/scenarios
import ../main { run_on, with_example }
import ./inputs { Files, example }

test "one tight floor fails, and is named with its side and shortfall" with scenarios {
  with_example(() => {
    result = run_on(example().edited("1696.5", "1677"))
    expect result.exit_code == 1
    expect result.stdout.starts_with("""
      FAIL: no rail position within the shim limits gives every floor its clearances.

      The shaft is too small, wherever the rails go:
        by 7.0 mm between floor 4, front (wire B) and floor 2, back (wire B)
        by 3.0 mm between floor G, front (wire A) and floor 2, back (wire B)
        by 2.0 mm between floor G, front (wire B) and floor 2, back (wire B)
        by 1.0 mm between floor 1, front (wire A) and floor 2, back (wire B)

      Too tight, at the best position:
        floor 2, back (wire B): short by 3.5 mm
        floor 4, front (wire B): short by 3.5 mm
        floor 4, front (wire A): short by 2.5 mm
        floor 3, front (wire B): short by 1.5 mm
        floor 3, front (wire A): short by 0.5 mm

      """)
  })
}

test "a bulge is named even if a larger one pushes the car clear of it" with scenarios {
  with_example(() => {
    result = run_on(example().edited("1696.5", "1660").edited("1699", "1675"))
    expect result.exit_code == 1
    expect result.stdout == """
      FAIL: no rail position within the shim limits gives every floor its clearances.

      The shaft is too small, wherever the rails go:
        by 24.0 mm between floor 4, front (wire B) and floor 2, back (wire B)
        by 9.0 mm between floor 4, front (wire B) and floor 1, back (wire B)

      Too tight, at the best position:
        floor 2, back (wire B): short by 12.0 mm
        floor 4, front (wire B): short by 12.0 mm
        floor 4, front (wire A): short by 11.0 mm
        floor 3, front (wire B): short by 10.0 mm
        floor 3, front (wire A): short by 9.0 mm
        floor G, front (wire A): short by 8.0 mm
        floor G, front (wire B): short by 7.0 mm
        floor 1, front (wire A): short by 6.0 mm
        floor 1, front (wire B): short by 5.0 mm
        floor 2, front (wire A): short by 4.0 mm
        floor 2, front (wire B): short by 4.0 mm

      Rail position in mm (not for installation: the survey failed):
        From    Left rail's tip  Right rail's tip  Center line
        origin  x = 25.5         x = 1475.5        y = 672.0
        wire A  25.5 right       1475.5 right      672.0 back
        wire B  1474.5 left      24.5 left         672.0 back
        The tips are 1450.0 apart.

      Clearance in mm (not for installation: the survey failed):
        Floor           Left          Right         Front           Back
        G      200.5 (+20.5)  199.5 (+19.5)   22.0 (-8.0)  278.0 (+28.0)  TOO TIGHT
        1      198.5 (+18.5)  202.5 (+22.5)   24.0 (-6.0)   253.0 (+3.0)  TOO TIGHT
        2      195.5 (+15.5)  204.5 (+24.5)   26.0 (-4.0)  238.0 (-12.0)  TOO TIGHT
        3      201.5 (+21.5)  198.5 (+18.5)  20.0 (-10.0)  281.0 (+31.0)  TOO TIGHT
        4      206.5 (+26.5)  195.5 (+15.5)  18.0 (-12.0)  283.0 (+33.0)  TOO TIGHT
        The required gaps are left 180.0, right 180.0, front 30.0, back 250.0.
        What's left over is in parentheses.

      Shims in mm (not for installation: the survey failed):
        Floor  Left  Right
        G      13.5   12.5
        1      11.5   15.5
        2       8.5   17.5
        3      14.5   11.5
        4      19.5    8.5
        The limits are 2.0 to 25.0.
        Wire A is 672.0 from the center line, so check the left shims at the brackets.
        Wire B is 672.0 from the center line, so check the right shims at the brackets.

      """
  })
}

test "brackets in conflict fail a shaft that has all its clearances" with scenarios {
  with_example(() => {
    result = run_on(example().edited("149", "176"))
    expect result.exit_code == 1
    expect result.stdout == """
      FAIL: no rail position keeps every bracket within the shim limits.

      Brackets in conflict, with shims of 2.0 to 25.0 mm:
        the right bracket at floor 3 needs the rails 8.0 mm further right
        than the left bracket at floor 4 allows

      Clearance in mm (at best, with the shim limits set aside):
        Floor           Left          Right         Front           Back
        G      200.5 (+20.5)  199.5 (+19.5)   39.5 (+9.5)  260.5 (+10.5)
        1      198.5 (+18.5)  202.5 (+22.5)  41.5 (+11.5)   258.5 (+8.5)
        2      195.5 (+15.5)  204.5 (+24.5)  43.5 (+13.5)   255.5 (+5.5)
        3      201.5 (+21.5)  225.5 (+45.5)   37.5 (+7.5)  263.5 (+13.5)
        4      206.5 (+26.5)  195.5 (+15.5)   35.5 (+5.5)  265.5 (+15.5)
        The required gaps are left 180.0, right 180.0, front 30.0, back 250.0.
        What's left over is in parentheses.

      """
  })
}

test "the report says when no position suits the shims, and still names tight floors"
    with scenarios {
  with_example(() => {
    result = run_on(example().edited("2,145", "2,112"))
    expect result.exit_code == 1
    expect result.stdout.starts_with("""
      FAIL: no rail position keeps every bracket within the shim limits.

      Brackets in conflict, with shims of 2.0 to 25.0 mm:
        the left bracket at floor 2 needs the rails 21.0 mm further right
        than the left bracket at floor 4 allows

      The shaft is too small, wherever the rails go:
        by 2.0 mm between floor 2, left (wire A) and floor 4, right (wire B)

      Too tight, even if the shim limits are set aside:
        floor 2, left (wire A): short by 1.0 mm
        floor 4, right (wire B): short by 1.0 mm

      """)
  })
}

test "an empty cell, a lost row or a lost column doesn't pass" with scenarios {
  with_example(() => {
    cell = run_on(example().edited("1696.5", ""))
    expect cell.exit_code == 3
    expect cell.stdout.starts_with("""
      INCOMPLETE: 1 reading is missing, so the survey can't pass.

      Missing readings:
        floor 2, back (wire B)

      """)

    row = run_on(example().edited("4,156,97,1705,146,96,1706\n", ""))
    expect row.exit_code == 3 and row.stdout.starts_with("INCOMPLETE: 6 readings are missing, so")

    readings = "floor,A left,A front,B right\nG,150,100,150\n"
    columns = run_on(Files { ..example(), readings })
    expect columns.exit_code == 3 and columns.stdout.contains("the rails can't be placed")
  })
}

fn without_back_wall() -> Files {
  readings = "floor,A left,A front,B right,B front\nG,150,100,150,101\n1,148,102,153,103\n"
  Files { ..example(), floors: ["G", "1"], readings }
}

test "a wall with no reading leaves no position and no tables" with scenarios {
  with_example(() => {
    result = run_on(without_back_wall())
    expect result.exit_code == 3
    expect result.stdout == """
      INCOMPLETE: 4 readings are missing. A wall has none at all, so the rails can't be placed.

      Missing readings:
        floor G, back (wire A)
        floor G, back (wire B)
        floor 1, back (wire A)
        floor 1, back (wire B)

      """
  })
}

test "a wall with no reading doesn't hide a shaft that's too narrow" with scenarios {
  with_example(() => {
    result = run_on(Files { ..without_back_wall(), side_gaps: (200, 200) })
    expect result.exit_code == 1
    expect result.stdout == """
      FAIL: no rail position within the shim limits gives every floor its clearances.

      The shaft is too small, wherever the rails go:
        by 2.0 mm between floor 1, left (wire A) and floor G, right (wire B)

      Too tight, at the best position:
        floor G, right (wire B): short by 1.0 mm
        floor 1, left (wire A): short by 1.0 mm

      Missing readings:
        floor G, back (wire A)
        floor G, back (wire B)
        floor 1, back (wire A)
        floor 1, back (wire B)

      """
  })
}

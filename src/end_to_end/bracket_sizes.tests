// Jobs with `depths`, special brackets, and the advice to try other sizes.
import server/scenarios
import ../main { run_on, with_example }
import ./inputs { Files, example, shaft_of, three_floors }

test "walls that wander get mixed sizes, and a list of what to order" with scenarios {
  with_example(() => {
    shaft = shaft_of("""
      G,150,850,150,1050
      1,131,852,168,1048
      2,172,854,131,1047
      3,160,849,141.5,1053
      """)
    result =
      run_on(Files { ..shaft, sizes: `"depths": [120, 80, 160, 100]`, side_gaps: (150, 150) })
    expect result.exit_code == 0
    expect result.stdout == """
      PASS: every floor has its clearances, and every bracket is within the shim limits.

      Rail position in mm:
        From    Left rail's tip  Right rail's tip  Center line
        origin  x = 25.0         x = 1475.0        y = 689.0
        wire A  25.0 right       1475.0 right      11.0 forward
        wire B  1475.0 left      25.0 left         11.0 forward
        The tips are 1450.0 apart.
        The tightest point is floor 1, left (wire A), with 31.0 to spare.

      Clearance in mm:
        Floor           Left          Right         Front           Back
        G      200.0 (+50.0)  200.0 (+50.0)  89.0 (+59.0)  311.0 (+61.0)
        1      181.0 (+31.0)  218.0 (+68.0)  91.0 (+61.0)  309.0 (+59.0)
        2      222.0 (+72.0)  181.0 (+31.0)  93.0 (+63.0)  308.0 (+58.0)
        3      210.0 (+60.0)  191.5 (+41.5)  88.0 (+58.0)  314.0 (+64.0)
        The required gaps are left 150.0, right 150.0, front 30.0, back 250.0.
        What's left over is in parentheses.

      Shims in mm:
        Floor  Left bracket  Left shims  Right bracket  Right shims
        G             100.0        13.0          100.0         13.0
        1              80.0        14.0          120.0         11.0
        2             120.0        15.0           80.0         14.0
        3             120.0         3.0          100.0          4.5
        The limits are 2.0 to 25.0.

      Brackets to order:
        80.0 mm: 2
        100.0 mm: 3
        120.0 mm: 3

      """
  })
}

test "a gap between two sizes holds the rails off center" with scenarios {
  with_example(() => {
    shaft = shaft_of("""
      G,150,850,150,1050
      1,165.5,852,152,1048
      2,150,854,150,1047
      """)
    result = run_on(Files { ..shaft, sizes: `"depths": [70, 100, 130]`, side_gaps: (150, 150) })
    expect result.exit_code == 0
    expect result.stdout == """
      PASS: every floor has its clearances, and every bracket is within the shim limits.

      Rail position in mm:
        From    Left rail's tip  Right rail's tip  Center line
        origin  x = 21.5         x = 1471.5        y = 688.5
        wire A  21.5 right       1471.5 right      11.5 forward
        wire B  1478.5 left      28.5 left         11.5 forward
        The tips are 1450.0 apart.
        The tightest point is floor G, left (wire A), with 46.5 to spare.
        The bracket sizes and shim limits hold the rails 3.5 off center.

      Clearance in mm:
        Floor           Left          Right         Front           Back
        G      196.5 (+46.5)  203.5 (+53.5)  88.5 (+58.5)  311.5 (+61.5)
        1      212.0 (+62.0)  205.5 (+55.5)  90.5 (+60.5)  309.5 (+59.5)
        2      196.5 (+46.5)  203.5 (+53.5)  92.5 (+62.5)  308.5 (+58.5)
        The required gaps are left 150.0, right 150.0, front 30.0, back 250.0.
        What's left over is in parentheses.

      Shims in mm:
        Floor  Left bracket  Left shims  Right bracket  Right shims
        G             100.0         9.5          100.0         16.5
        1             100.0        25.0          100.0         18.5
        2             100.0         9.5          100.0         16.5
        The limits are 2.0 to 25.0.

      Brackets to order:
        100.0 mm: 6

      """
  })
}

test "of two positions with as much to spare, the left one is given" with scenarios {
  with_example(() => {
    readings = """
      floor,A left,A front,A back,B right,B front,B back
      G,150,100,1700,150,101,1702
      1,150,102,1697.9,150,103,1699
      """
    files = Files { ..example(), floors: ["G", "1"], sizes: `"depths": [120, 79]`, readings }
    result = run_on(files)
    expect result.exit_code == 0
    expect result.stdout == """
      PASS: every floor has its clearances, and every bracket is within the shim limits.

      Rail position in mm:
        From    Left rail's tip  Right rail's tip  Center line
        origin  x = 16.0         x = 1466.0        y = 688.9
        wire A  16.0 right       1466.0 right      688.9 back
        wire B  1484.0 left      34.0 left         688.9 back
        The tips are 1450.0 apart.
        The tightest point is floor G, front (wire A), with 8.9 to spare.
        The bracket sizes and shim limits hold the rails 9.0 off center.

      Clearance in mm:
        Floor           Left          Right         Front           Back
        G      191.0 (+11.0)  209.0 (+29.0)   38.9 (+8.9)  261.1 (+11.1)
        1      191.0 (+11.0)  209.0 (+29.0)  40.9 (+10.9)   259.0 (+9.0)
        The required gaps are left 180.0, right 180.0, front 30.0, back 250.0.
        What's left over is in parentheses.

      Shims in mm:
        Floor  Left bracket  Left shims  Right bracket  Right shims
        G              79.0        25.0          120.0          2.0
        1              79.0        25.0          120.0          2.0
        The limits are 2.0 to 25.0.
        Wire A is 688.9 from the center line, so check the left shims at the brackets.
        Wire B is 688.9 from the center line, so check the right shims at the brackets.

      Brackets to order:
        79.0 mm: 2
        120.0 mm: 2

      """
  })
}

test "an unmeasured bracket gets no size, and is counted apart in the order" with scenarios {
  with_example(() => {
    shaft = shaft_of("""
      G,150,850,150,1050
      1,,852,168,1048
      2,172,854,131,1047
      """)
    result = run_on(Files { ..shaft, sizes: `"depths": [80, 100, 120]`, side_gaps: (150, 150) })
    expect result.exit_code == 3
    expect result.stdout == """
      INCOMPLETE: 1 reading is missing, so the survey can't pass.

      Missing readings:
        floor 1, left (wire A)

      Rail position in mm (provisional: readings are missing):
        From    Left rail's tip  Right rail's tip  Center line
        origin  x = 15.5         x = 1465.5        y = 688.5
        wire A  15.5 right       1465.5 right      11.5 forward
        wire B  1484.5 left      34.5 left         11.5 forward
        The tips are 1450.0 apart.
        The tightest point is floor G, left (wire A), with 40.5 to spare.

      Clearance in mm (provisional: readings are missing):
        Floor           Left          Right         Front           Back
        G      190.5 (+40.5)  209.5 (+59.5)  88.5 (+58.5)  311.5 (+61.5)
        1            missing  227.5 (+77.5)  90.5 (+60.5)  309.5 (+59.5)
        2      212.5 (+62.5)  190.5 (+40.5)  92.5 (+62.5)  308.5 (+58.5)
        The required gaps are left 150.0, right 150.0, front 30.0, back 250.0.
        What's left over is in parentheses.

      Shims in mm (provisional: readings are missing):
        Floor  Left bracket  Left shims  Right bracket  Right shims
        G             100.0         3.5          120.0          2.5
        1           missing     missing          120.0         20.5
        2             120.0         5.5          100.0          3.5
        The limits are 2.0 to 25.0.

      Brackets to order (provisional: readings are missing):
        100.0 mm: 2
        120.0 mm: 3
        not measured: 1

      """
  })
}

test "a job with both depth and depths, or with a size twice, is refused" with scenarios {
  with_example(() => {
    shaft = shaft_of("G,150,850,150,1050\n1,148,852,153,1048")
    for sizes in [`"depth": 100, "depths": [80, 100]`, `"depths": [80, 100, 80]`] {
      result = run_on(Files { ..shaft, sizes, side_gaps: (150, 150) })
      expect result.exit_code == 2 and result.stdout == "" and result.stderr.contains("depths")
    }
  })
}

test "the fewest brackets that no size fits are named" with scenarios {
  with_example(() => {
    shaft = shaft_of("""
      G,150,850,150,1050
      1,186,852,149,1048
      2,230,854,151,1047
      3,152,849,153,1053
      """)
    result = run_on(Files { ..shaft, sizes: `"depths": [80, 100, 120]`, side_gaps: (150, 150) })
    expect result.exit_code == 1
    expect result.stdout == """
      FAIL: no rail position keeps every bracket within the shim limits.

      Brackets that no size fits, with shims of 2.0 to 25.0 mm:
        the left bracket at floor 2 has 189.0 mm to fill

      Clearance in mm (at best, with the shim limits set aside):
        Floor            Left          Right         Front           Back
        G       199.5 (+49.5)  200.5 (+50.5)  89.0 (+59.0)  311.0 (+61.0)
        1       235.5 (+85.5)  199.5 (+49.5)  91.0 (+61.0)  309.0 (+59.0)
        2      279.5 (+129.5)  201.5 (+51.5)  93.0 (+63.0)  308.0 (+58.0)
        3       201.5 (+51.5)  203.5 (+53.5)  88.0 (+58.0)  314.0 (+64.0)
        The required gaps are left 150.0, right 150.0, front 30.0, back 250.0.
        What's left over is in parentheses.

      """
  })
}

test "no gap is given up to save a special bracket" with scenarios {
  with_example(() => {
    shaft = shaft_of("""
      G,150,850,150,1050
      1,186,852,149,1048
      2,230,854,151,1047
      3,152,849,153,1053
      """)
    result = run_on(Files { ..shaft, sizes: `"depths": [80, 100, 120]`, side_gaps: (198, 198) })
    expect result.exit_code == 1
    expect result.stdout == """
      FAIL: no rail position keeps every bracket within the shim limits.

      Brackets that no size fits, with shims of 2.0 to 25.0 mm:
        the left bracket at floor 1 has 148.5 mm to fill
        the left bracket at floor 2 has 192.5 mm to fill

      Clearance in mm (at best, with the shim limits set aside):
        Floor           Left         Right         Front           Back
        G       199.5 (+1.5)  200.5 (+2.5)  89.0 (+59.0)  311.0 (+61.0)
        1      235.5 (+37.5)  199.5 (+1.5)  91.0 (+61.0)  309.0 (+59.0)
        2      279.5 (+81.5)  201.5 (+3.5)  93.0 (+63.0)  308.0 (+58.0)
        3       201.5 (+3.5)  203.5 (+5.5)  88.0 (+58.0)  314.0 (+64.0)
        The required gaps are left 198.0, right 198.0, front 30.0, back 250.0.
        What's left over is in parentheses.

      """
  })
}

test "a shaft that's too narrow has its special brackets named as well" with scenarios {
  with_example(() => {
    shaft = three_floors().edited("2,145", "2,40")
    result = run_on(Files { ..shaft, sizes: `"depths": [40, 100, 180]`, side_gaps: (180, 330) })
    expect result.exit_code == 1
    expect result.stdout == """
      FAIL: no rail position keeps every bracket within the shim limits.

      Brackets that no size fits, with shims of 2.0 to 25.0 mm:
        the left bracket at floor G has 93.0 mm to fill
        the right bracket at floor G has 133.0 mm to fill
        the left bracket at floor 1 has 91.0 mm to fill
        the right bracket at floor 1 has 136.0 mm to fill
        the left bracket at floor 2 has -17.0 mm to fill
        the right bracket at floor 2 has 138.0 mm to fill

      The shaft is too small, wherever the rails go:
        by 220.0 mm between floor 2, left (wire A) and floor G, right (wire B)
        by 110.0 mm between floor G, left (wire A) and floor G, right (wire B)

      Too tight, even if the shim limits are set aside:
        floor G, right (wire B): short by 110.0 mm
        floor 2, left (wire A): short by 110.0 mm
        floor 1, right (wire B): short by 107.0 mm
        floor 2, right (wire B): short by 105.0 mm
        floor 1, left (wire A): short by 2.0 mm

      Clearance in mm (at best, with the shim limits set aside):
        Floor           Left           Right         Front           Back
        G       180.0 (+0.0)  220.0 (-110.0)   37.5 (+7.5)  262.5 (+12.5)  TOO TIGHT
        1       178.0 (-2.0)  223.0 (-107.0)   39.5 (+9.5)  260.5 (+10.5)  TOO TIGHT
        2      70.0 (-110.0)  225.0 (-105.0)  41.5 (+11.5)   257.5 (+7.5)  TOO TIGHT
        The required gaps are left 180.0, right 330.0, front 30.0, back 250.0.
        What's left over is in parentheses.

      """
  })
}

test "cutting back a bulge may leave no special bracket to make" with scenarios {
  with_example(() => {
    files = Files { ..example(), sizes: `"depths": [80, 100, 120]` }
    expect run_on(files.edited("2,145", "2,55")).stdout.count("to fill") == 10
    expect run_on(files.edited("2,145", "2,114")).exit_code == 0
  })
}

test "a special size is ordered wherever it's the deepest that fits" with scenarios {
  with_example(() => {
    for (depths, line) in [
      ("93", "has 119.5 mm to fill"),
      ("93, 107", "107.0 mm: 8"),
      ("93, 117.5", "117.5 mm: 1"),
    ] {
      result = run_on(Files { ..example(), sizes: "\"depths\": [{depths}]" })
      expect result.stdout.contains(" {line}\n")
    }
  })
}

test "a special bracket with too little to fill may fit at another position" with scenarios {
  with_example(() => {
    files = Files { ..example().edited("2,145", "2,35"), side_gaps: (50, 180) }
    before = run_on(Files { ..files, sizes: `"depths": [80, 100, 120]` })
    expect before.stdout.contains("the left bracket at floor 2 has -11.5 mm to fill")

    after = run_on(Files { ..files, sizes: `"depths": [10, 80, 100, 120]` })
    expect after.exit_code == 0 and after.stdout.contains(" 10.0 mm: 1\n")
  })
}

test "a survey fails if its sizes hold the car too near a wall, and the order is marked"
    with scenarios {
  with_example(() => {
    shaft = shaft_of("""
      G,160,850,160,1050
      1,160,852,164,1048
      2,160,854,160,1047
      """)
    result = run_on(Files { ..shaft, sizes: `"depths": [70, 100, 130]`, side_gaps: (209.5, 209.5) })
    expect result.exit_code == 1
    expect result.stdout == """
      FAIL: no rail position within the shim limits gives every floor its clearances.

      Too tight, at the best position:
        floor G, right (wire B): short by 1.5 mm
        floor 2, right (wire B): short by 1.5 mm
        The shaft is wide enough, so try other bracket sizes before cutting a side wall.

      Rail position in mm (not for installation: the survey failed):
        From    Left rail's tip  Right rail's tip  Center line
        origin  x = 27.0         x = 1477.0        y = 688.5
        wire A  27.0 right       1477.0 right      11.5 forward
        wire B  1473.0 left      23.0 left         11.5 forward
        The tips are 1450.0 apart.
        The bracket sizes and shim limits hold the rails 2.0 off center.

      Clearance in mm (not for installation: the survey failed):
        Floor          Left         Right         Front           Back
        G      212.0 (+2.5)  208.0 (-1.5)  88.5 (+58.5)  311.5 (+61.5)  TOO TIGHT
        1      212.0 (+2.5)  212.0 (+2.5)  90.5 (+60.5)  309.5 (+59.5)
        2      212.0 (+2.5)  208.0 (-1.5)  92.5 (+62.5)  308.5 (+58.5)  TOO TIGHT
        The required gaps are left 209.5, right 209.5, front 30.0, back 250.0.
        What's left over is in parentheses.

      Shims in mm (not for installation: the survey failed):
        Floor  Left bracket  Left shims  Right bracket  Right shims
        G             100.0        25.0          100.0         21.0
        1             100.0        25.0          100.0         25.0
        2             100.0        25.0          100.0         21.0
        The limits are 2.0 to 25.0.

      Brackets to order (not for installation: the survey failed):
        100.0 mm: 6

      """
  })
}

test "a bracket that's too shallow for its gap isn't taken for a wall to cut" with scenarios {
  with_example(() => {
    result = run_on(Files { ..example(), side_gaps: (215, 100) })
    expect result.exit_code == 1
    expect result.stdout == """
      FAIL: no rail position within the shim limits gives every floor its clearances.

      Too tight, at the best position:
        floor 2, left (wire A): short by 14.0 mm
        floor 1, left (wire A): short by 11.0 mm
        floor G, left (wire A): short by 9.0 mm
        floor 3, left (wire A): short by 8.0 mm
        floor 4, left (wire A): short by 3.0 mm
        The shaft is wide enough, so try other bracket sizes before cutting a side wall.

      Rail position in mm (not for installation: the survey failed):
        From    Left rail's tip  Right rail's tip  Center line
        origin  x = 31.0         x = 1481.0        y = 689.5
        wire A  31.0 right       1481.0 right      689.5 back
        wire B  1469.0 left      19.0 left         689.5 back
        The tips are 1450.0 apart.
        The shim limits of the left bracket at floor 4 hold the rails 52.0 off center.

      Clearance in mm (not for installation: the survey failed):
        Floor           Left          Right         Front           Back
        G       206.0 (-9.0)  194.0 (+94.0)   39.5 (+9.5)  260.5 (+10.5)  TOO TIGHT
        1      204.0 (-11.0)  197.0 (+97.0)  41.5 (+11.5)   258.5 (+8.5)  TOO TIGHT
        2      201.0 (-14.0)  199.0 (+99.0)  43.5 (+13.5)   255.5 (+5.5)  TOO TIGHT
        3       207.0 (-8.0)  193.0 (+93.0)   37.5 (+7.5)  263.5 (+13.5)  TOO TIGHT
        4       212.0 (-3.0)  190.0 (+90.0)   35.5 (+5.5)  265.5 (+15.5)  TOO TIGHT
        The required gaps are left 215.0, right 100.0, front 30.0, back 250.0.
        What's left over is in parentheses.

      Shims in mm (not for installation: the survey failed):
        Floor  Left  Right
        G      19.0    7.0
        1      17.0   10.0
        2      14.0   12.0
        3      20.0    6.0
        4      25.0    3.0
        The limits are 2.0 to 25.0.
        Wire A is 689.5 from the center line, so check the left shims at the brackets.
        Wire B is 689.5 from the center line, so check the right shims at the brackets.

      """
  })
}

test "other sizes are suggested where one more would pass" with scenarios {
  with_example(() => {
    result = run_on(Files { ..example(), sizes: `"depths": [70, 130]` })
    expect result.exit_code == 1 and result.stdout.count("short by") == 4
    expect result.stdout.contains("so try other bracket sizes before cutting a side wall.\n\nRail")

    expect run_on(Files { ..example(), sizes: `"depths": [70, 100, 130]` }).exit_code == 0
  })
}

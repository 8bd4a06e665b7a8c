PASS: every floor has its clearances, and every bracket is within the shim limits.

Rail position in mm:
  From    Left rail's tip  Right rail's tip  Center line
  origin  x = 25.5         x = 1475.5        y = 689.5
  wire A  25.5 right       1475.5 right      689.5 back
  wire B  1474.5 left      24.5 left         689.5 back
  The tips are 1450.0 apart.
  The tightest point is floor 2, back (wire A), with 5.5 to spare.

Clearance in mm:
  Floor           Left          Right         Front           Back
  G      200.5 (+20.5)  199.5 (+19.5)   39.5 (+9.5)  260.5 (+10.5)
  1      198.5 (+18.5)  202.5 (+22.5)  41.5 (+11.5)   258.5 (+8.5)
  2      195.5 (+15.5)  204.5 (+24.5)  43.5 (+13.5)   255.5 (+5.5)
  3      201.5 (+21.5)  198.5 (+18.5)   37.5 (+7.5)  263.5 (+13.5)
  4      206.5 (+26.5)  195.5 (+15.5)   35.5 (+5.5)  265.5 (+15.5)
  The required gaps are left 180.0, right 180.0, front 30.0, back 250.0.
  What's left over is in parentheses.

Shims in mm:
  Floor  Left  Right
  G      13.5   12.5
  1      11.5   15.5
  2       8.5   17.5
  3      14.5   11.5
  4      19.5    8.5
  The limits are 2.0 to 25.0.
  Wire A is 689.5 from the center line, so check the left shims at the brackets.
  Wire B is 689.5 from the center line, so check the right shims at the brackets.

// What a readings file may look like, and what gets it refused.
import server/scenarios { CommandResult }
import ../main { example_result, run_on, with_example }
import ../samples
import ./inputs { Files, example, three_floors }

test "a blank row doesn't stop a survey from being judged" with scenarios {
  with_example(() => {
    expect run_on(Files { ..example(), readings: samples.readings_text + " \n" }) == example_result
    expect run_on(example().edited("\n2,", "\n,,\n2,")) == example_result
    expect run_on(Files { ..example(), readings: ",,,,,,\n" + samples.readings_text })
      == example_result
  })
}

test "a no-break or a wide space around a cell is ignored, like any other" with scenarios {
  with_example(() => {
    expect run_on(example().edited("1696.5", "1696.5\u{a0}")) == example_result
    expect run_on(example().edited("G,", "G\u{3000},")) == example_result
    expect run_on(example().edited("1696.5", "\u{a0}")).stdout
      .starts_with("INCOMPLETE: 1 reading is missing")
  })
}

test "a file is read as a spreadsheet saves it" with scenarios {
  with_example(() => {
    readings = """
      floor, B back ,A left,B right,A front,B front,A back

       2 ,"1696.50",145,155,104,104,1695
      ,,,
      G,1702,150,150,100,101,1700
      """
    result = run_on(Files { ..three_floors(), readings })
    expect result.exit_code == 3
    expect result.stdout == """
      INCOMPLETE: 6 readings are missing, so the survey can't pass.

      Missing readings:
        floor 1, left (wire A)
        floor 1, front (wire A)
        floor 1, back (wire A)
        floor 1, right (wire B)
        floor 1, front (wire B)
        floor 1, back (wire B)

      Rail position in mm (provisional: readings are missing):
        From    Left rail's tip  Right rail's tip  Center line
        origin  x = 27.5         x = 1477.5        y = 687.5
        wire A  27.5 right       1477.5 right      687.5 back
        wire B  1472.5 left      22.5 left         687.5 back
        The tips are 1450.0 apart.
        The tightest point is floor G, front (wire A), with 7.5 to spare.

      Clearance in mm (provisional: readings are missing):
        Floor           Left          Right         Front           Back
        G      202.5 (+22.5)  197.5 (+17.5)   37.5 (+7.5)  262.5 (+12.5)
        1            missing        missing       missing        missing
        2      197.5 (+17.5)  202.5 (+22.5)  41.5 (+11.5)   257.5 (+7.5)
        The required gaps are left 180.0, right 180.0, front 30.0, back 250.0.
        What's left over is in parentheses.

      Shims in mm (provisional: readings are missing):
        Floor     Left    Right
        G         15.5     10.5
        1      missing  missing
        2         10.5     15.5
        The limits are 2.0 to 25.0.
        Wire A is 687.5 from the center line, so check the left shims at the brackets.
        Wire B is 687.5 from the center line, so check the right shims at the brackets.

      """
  })
}

test "a distance of 0 is refused, by a line number that counts blank lines" with scenarios {
  with_example(() => {
    reason = `line 4: A front is "0", but has to be 0.1 to 1000000 mm in steps of 0.1`
    expect run_on(three_floors().edited("1,148,102", "\n1,148,0")) == CommandResult {
      exit_code: 2,
      stderr: "rail-survey: readings.csv: {reason}, or empty if it wasn't measured\n",
    }
  })
}

test "a floor with two rows is refused" with scenarios {
  with_example(() => {
    expect run_on(three_floors().edited("1699\n2,", "1660\n1,")) == CommandResult {
      exit_code: 2,
      stderr: "rail-survey: readings.csv: line 4: floor 1 already has a row\n",
    }
  })
}

import ./samples { spot }
import ./sheets
import ./surveys { Sheet }

fn report_of(job: Job, sheet: Sheet) -> Text { render(job, analysis.analyze(job, sheet)) }

// Makes each run of spaces one, so that a table's row is easy to look for.
fn single_spaced(report: Str) -> Text {
  report.lines().map(line => line.words().list().join(" ")).join("\n")
}

test "a wall is shown at its nearest reading, and a tight floor is marked" {
  var sheet = samples.plumb_sheet()
  sheet[spot("2", "B", :back)] = 1679
  report = single_spaced(report_of(samples.job(), sheet))
  expect report.contains("\n2 200.0 (+20.0) 200.0 (+20.0) 29.5 (-0.5) 249.5 (-0.5) TOO TIGHT\n")
  expect report.contains("Rail position in mm (not for installation: the survey failed):")
}

test "a wall with a missing reading gets no figure, and the position is provisional" {
  var sheet = samples.plumb_sheet()
  _ = sheet.swap_remove(spot("1", "A", :left))
  _ = sheet.swap_remove(spot("1", "B", :back))
  report = single_spaced(report_of(samples.job(), sheet))
  expect report.contains("\n1 missing 200.0 (+20.0) 40.0 (+10.0) missing\n")
  expect report.contains("\n1 missing 13.0\n")
  expect report.contains("Rail position in mm (provisional: readings are missing):")
  expect not report.contains("PASS")
}

test "the bracket that holds the rails off center is named" {
  var sheet = samples.plumb_sheet()
  sheet[spot("3", "B", :right)] = 170
  report = single_spaced(report_of(samples.job(), sheet))
  expect report.contains("the right bracket at floor 3 hold the rails 8.0 off center.")
  expect report.contains("\n3 21.0 25.0\n")
}

test "no rail position or shims are given when none suits the limits" {
  var sheet = samples.plumb_sheet()
  sheet[spot("3", "B", :right)] = 175
  report = single_spaced(report_of(samples.job(), sheet))
  expect report.contains("Clearance in mm (at best, with the shim limits set aside):")
  expect not report.contains("Rail position") and not report.contains("Shims in mm")
  expect not report.contains("from the center line")
}

test "a rail that's level with a wire is in line with it" {
  var job = samples.job()
  job = Job { ..job, rails: jobs.Rails { ..job.rails, from_car_front: 60 } }
  expect report_of(job, samples.plumb_sheet()).contains("in line")
}

test "a bulge is named even when the last tenth of its shortfall falls on the opposite wall" {
  var sheet = samples.plumb_sheet()
  sheet[spot("3", "B", :back)] = 1679.9
  expect single_spaced(report_of(samples.job(), sheet))
    .contains("by 0.1 mm between floor G, front (wire A) and floor 3, back")
}

test "a wall that was never measured doesn't hide brackets that are in conflict" {
  var sheet = samples.plumb_sheet()
  sheet.retain((at, _) => at.side != :back)
  sheet[spot("1", "A", :left)] = 180
  report = single_spaced(report_of(samples.job(), sheet))
  expect report.starts_with("FAIL: no rail position keeps every bracket within the shim limits.")
  expect report.contains("7.0 mm further right\nthan the left bracket at floor 1 allows")
  expect report.contains("Missing readings:") and not report.contains(" in mm")
}

test "a wall that was never measured doesn't hide shims that hold the car too near another" {
  job = Job { ..samples.job(), gaps: jobs.Gaps { left: 220, right: 100, front: 30, back: 250 } }
  lost = each(Side.right, :front, :back)
  var sheet = samples.plumb_sheet()
  sheet.retain((at, _) => at.side != lost)
  report = report_of(job, sheet)
  expect report.starts_with("FAIL: no rail position within the shim limits gives every floor")

  // The thickest left shims leave 212 mm, and the thinnest right ones 211.
  expect report.contains("floor G, left (wire A): short by {if lost == :right { 8 } else { 9 }}.0")
  expect report.contains("Missing readings:") and not report.contains(" in mm")
}

test "every section that a report has is printed, in order" {
  var sheet = samples.plumb_sheet()
  _ = sheet.swap_remove(spot("1", "B", :back))
  sheet[spot("2", "A", :left)] = 100
  lines = report_of(samples.job(), sheet).lines().map(line => "{line}")
  expect lines.filter(line => line.ends_with(":")) == [
    "Brackets in conflict, with shims of 2.0 to 25.0 mm:",
    "The shaft is too small, wherever the rails go:",
    "Too tight, even if the shim limits are set aside:",
    "Missing readings:",
    "Clearance in mm (at best, with the shim limits set aside):",
  ]
}

test "each side gets its own warning, even if both use one wire or its shims are missing" {
  wires = [
    jobs.Wire { name: "B", x: 1500, y: 0, walls: [:left] },
    jobs.Wire { name: "A", x: 0, y: 0, walls: [:left, :right, :front, :back] },
  ]
  brackets = jobs.Brackets { depth: 100, left_wire: "A", right_wire: "A" }
  job = Job { ..samples.job(), wires, brackets }
  sheet = sheets.parse(job, "floor,B left,A right,A front,A back\nG,1650,1650,100,1700\n")
  expect report_of(job, sheet).ends_with("""
      4      missing  missing
      The limits are 2.0 to 25.0.
      Wire A is 690.0 from the center line, so check the left shims at the brackets.
      Wire A is 690.0 from the center line, so check the right shims at the brackets.

    """)
}

test "a job with depths gets each bracket's size, even from a list of one" {
  job = samples.job_with_sizes([100])
  var sheet = samples.plumb_sheet()
  sheet[spot("G", "B", :right)] = 170
  _ = sheet.swap_remove(spot("1", "A", :left))
  report = report_of(job, sheet)
  expect report.contains("\n  The bracket sizes and shim limits hold the rails 8.0 off center.\n")
  expect report.contains("""
      Floor  Left bracket  Left shims  Right bracket  Right shims
      G             100.0        21.0          100.0         25.0
      1           missing     missing          100.0          5.0

    """)
}

test "special brackets are named in the job's order of floors, left first, whatever the wires'" {
  var job = samples.job_with_sizes([100])
  job = Job { ..job, floors: job.floors.reversed(), wires: job.wires.reversed() }
  var sheet = samples.plumb_sheet()
  sheet[spot("G", "A", :left)] = 230
  sheet[spot("3", "A", :left)] = 240
  sheet[spot("3", "B", :right)] = 250
  expect report_of(job, sheet).contains("""
    Brackets that no size fits, with shims of 2.0 to 25.0 mm:
      the left bracket at floor 3 has 203.0 mm to fill
      the right bracket at floor 3 has 213.0 mm to fill
      the left bracket at floor G has 193.0 mm to fill


    """)
}

test "a shaft that's too narrow has its special brackets named at the center" {
  var job = samples.job_with_sizes([40, 100, 180])
  job = Job { ..job, gaps: jobs.Gaps { ..job.gaps, right: 330 } }
  var sheet = samples.plumb_sheet()
  sheet[spot("2", "A", :left)] = 80
  sheet[spot("4", "A", :left)] = 280
  report = report_of(job, sheet)
  expect report.contains("the left bracket at floor 2 has 3.0 mm to fill")
  expect report.contains("The shaft is too small") and not report.contains("Brackets to order")

  sheet[spot("2", "A", :left)] = 60
  expect report_of(job, sheet).contains("the left bracket at floor 2 has -7.0 mm to fill")
}

test "special brackets are named unless the left or the right wall has no reading" {
  lost = each(Side.all)
  var sheet = samples.plumb_sheet()
  sheet[spot("1", "A", :left)] = 250
  sheet[spot("1", "B", :right)] = 250
  sheet.retain((at, _) => at.side != lost)
  report = report_of(samples.job_with_sizes([100, 120]), sheet)
  expect report.starts_with("FAIL: no rail position keeps every bracket within the shim limits.")
  expect report.contains("Brackets that no size fits") == (lost is :front | :back)
  expect not report.contains("Brackets in conflict") and not report.contains(" in mm")
}

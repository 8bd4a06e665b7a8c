// The plumb shaft has 40 mm to spare from left to right, and 20 from front to back.
import ./jobs { Gaps }
import ./samples { spot }

test "a plumb shaft passes" {
  analysis = analyze(samples.job(), samples.plumb_sheet())
  expect analysis.verdict == :passed and analysis.shortfalls == []
}

test "exactly the required gap passes, and a tenth less at one floor fails" {
  var sheet = samples.plumb_sheet()
  sheet[spot("3", "B", :back)] = 1680
  expect analyze(samples.job(), sheet).verdict == :passed

  sheet[spot("3", "B", :back)] = 1679.9
  expect analyze(samples.job(), sheet).verdict == :failed
}

test "shortfalls come worst first" {
  var sheet = samples.plumb_sheet()
  sheet[spot("G", "A", :back)] = 1682
  sheet[spot("1", "A", :front)] = 90
  sheet[spot("3", "B", :back)] = 1680
  expect analyze(samples.job(), sheet).shortfalls == [
    Shortfall { spot: spot("1", "A", :front), amount: 5 },
    Shortfall { spot: spot("3", "B", :back), amount: 5 },
    Shortfall { spot: spot("G", "A", :back), amount: 3 },
  ]
}

test "a survey fails if only the shim limits keep the car too near a wall" {
  job = Job { ..samples.job(), gaps: Gaps { left: 220, right: 100, front: 30, back: 250 } }
  analysis = analyze(job, samples.plumb_sheet())
  expect analysis.verdict == :failed
  expect analysis.shortfalls[0] == Shortfall { spot: spot("G", "A", :left), amount: 9 }
}

test "a bulge that breaks the shim limits is still named as too tight" {
  var sheet = samples.plumb_sheet()
  sheet[spot("2", "A", :left)] = 100
  analysis = analyze(samples.job(), sheet)
  expect analysis.verdict == :failed and analysis.fit.outcome is :blocked(_)
  expect analysis.shortfalls.has(Shortfall { spot: spot("2", "A", :left), amount: 5 })
}

test "no reading can be left out" {
  var sheet = samples.plumb_sheet()
  _ = sheet.swap_remove(sheet.keys()[each(0..30)])
  expect analyze(samples.job(), sheet).verdict == :incomplete
}

test "a missing reading doesn't hide a failure" {
  var sheet = samples.plumb_sheet()
  _ = sheet.swap_remove(spot("G", "A", :left))
  sheet[spot("3", "B", :back)] = 1600
  expect analyze(samples.job(), sheet).verdict == :failed
}

test "a wall that was never measured doesn't hide a shaft that's too small" {
  var sheet = samples.plumb_sheet()
  sheet.retain((at, _) => at.side != :back)
  expect analyze(samples.job(), sheet).verdict == :incomplete

  sheet[spot("1", "A", :left)] = 100
  expect analyze(samples.job(), sheet).verdict == :failed
}

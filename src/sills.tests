// From here, the plumb shaft's front wall is 100 mm away, and the required gap is 30.
import ./lengths { Length }
import ./samples { spot }
import ./surveys { Sheet }

fn advance_for(sill_gap: Length?, sheet: Sheet) -> Advance? {
  job = Job { ..samples.job(), sill_gap }
  advance(job, surveys.collate(job, sheet).readings, Position { x: 50, y: 0 })
}

test "the car stays where it is unless a front gap is over sill_gap" {
  expect advance_for(each(none, 100, 500), samples.plumb_sheet()) is none
  expect advance_for(99.9, samples.plumb_sheet()) == Advance { distance: 0.1, widest_gap: 99.9 }
}

test "the widest gap is that of any wire, even where another's reading is missing" {
  var sheet = samples.plumb_sheet()
  sheet[spot("2", "B", :front)] = 110
  expect advance_for(45, sheet) == Advance { distance: 65, widest_gap: 45 }

  _ = sheet.swap_remove(spot("2", "A", :front))
  expect advance_for(45, sheet) == Advance { distance: 65, widest_gap: 45 }
}

test "the car stops when the nearest front reading has exactly its gap" {
  var sheet = samples.plumb_sheet()
  sheet[spot("2", "B", :front)] = 115
  expect advance_for(45, sheet) == Advance { distance: 70, widest_gap: 45 }

  sheet[spot("2", "B", :front)] = 115.1
  expect advance_for(45, sheet) == Advance { distance: 70, widest_gap: 45.1 }
}

test "the car doesn't move if the front has nothing to spare" {
  var sheet = samples.plumb_sheet()
  sheet[spot("2", "A", :front)] = each(30, 29.9, 1)
  expect advance_for(45, sheet) is none
}

test "the car doesn't move if the front wall has no reading" {
  var sheet = samples.plumb_sheet()
  sheet.retain((at, _) => at.side != :front)
  expect advance_for(45, sheet) is none
}

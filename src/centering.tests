import ./samples { spot }
import ./surveys { Sheet }

fn center_of(sheet: Sheet) -> Position {
  job = samples.job()
  envelope(job, surveys.collate(job, sheet).readings).center()
}

test "the car is centered between the gaps, and not between the walls" {
  // Front to back there's 300 mm around the car, of which the gaps take 30 and 250.
  expect center_of(samples.plumb_sheet()) == Position { x: 50, y: -60 }
}

test "one bulge moves the car by half its size, however many floors are plumb" {
  var sheet = samples.plumb_sheet()
  sheet[spot("3", "A", :left)] = 138
  sheet[spot("1", "B", :back)] = 1693
  expect center_of(sheet) == Position { x: 56, y: -63.5 }
}

test "a hollow in a wall doesn't move the car" {
  var sheet = samples.plumb_sheet()
  sheet[spot("3", "A", :back)] = 1900
  expect center_of(sheet) == Position { x: 50, y: -60 }
}

test "an odd tenth goes to the right and the back" {
  var sheet = samples.plumb_sheet()
  sheet[spot("G", "A", :left)] = 149.9
  sheet[spot("G", "A", :front)] = 99.9
  expect center_of(sheet) == Position { x: 50, y: -60 }
}

test "if a wall was never measured, the car just clears the opposite one" {
  (side, x, y): (Side, Mm, Mm) =
    each((:left, 70, -60), (:right, 30, -60), (:front, 50, -50), (:back, 50, -70))
  var sheet = samples.plumb_sheet()
  sheet.retain((at, _) => at.side != side)
  job = samples.job()
  expect not envelope(job, surveys.collate(job, sheet).readings).has_every_wall()
  expect center_of(sheet) == Position { x, y }
}

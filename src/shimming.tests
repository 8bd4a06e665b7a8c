// In the plumb shaft, the left shims are x - 37 mm thick and the right ones 63 - x.
import ./samples { spot }
import ./surveys { Sheet }

fn travel_of(sheet: Sheet) -> Travel {
  job = samples.job()
  travel(job, 100, surveys.collate(job, sheet).readings) else panic("the sheet has brackets")
}

test "the thinnest shims stop the rails" {
  var sheet = samples.plumb_sheet()
  sheet[spot("3", "A", :left)] = 145
  sheet[spot("1", "B", :right)] = 147.5
  expect travel_of(sheet) == Travel {
    leftmost: Stop { x: 44, bracket: spot("3", "A", :left) },
    rightmost: Stop { x: 58.5, bracket: spot("1", "B", :right) },
  }
}

test "the thickest shims stop the rails" {
  var sheet = samples.plumb_sheet()
  sheet[spot("2", "A", :left)] = 160
  sheet[spot("4", "B", :right)] = 155
  expect travel_of(sheet) == Travel {
    leftmost: Stop { x: 43, bracket: spot("4", "B", :right) },
    rightmost: Stop { x: 52, bracket: spot("2", "A", :left) },
  }
}

test "a wall may wander by just the range of the shims" {
  var sheet = samples.plumb_sheet()
  sheet[spot("2", "A", :left)] = 173
  expect not travel_of(sheet).is_empty()
  sheet[spot("2", "A", :left)] = 173.1
  expect travel_of(sheet).is_empty()
}

test "a reading with no bracket limits nothing" {
  expect travel(samples.job(), 100, [Reading { spot: spot("G", "B", :left), distance: 900 }])
    is none
}

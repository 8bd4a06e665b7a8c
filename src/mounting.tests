// In the plumb shaft, the center leaves 113 mm between each rail's back and its wall.
import ./samples { spot }
import ./surveys { Sheet }

fn plan_of(job: Job, sheet: Sheet) -> List<Level> {
  plan(job, surveys.collate(job, sheet).readings, Position { x: 50, y: -60 })
}

test "each floor has a bracket and shims on each side that was measured" {
  var sheet = samples.plumb_sheet()
  sheet[spot("1", "A", :left)] = 155
  _ = sheet.swap_remove(spot("1", "B", :right))
  levels = plan_of(samples.job(), sheet)
  expect levels.map(level => level.floor) == ["G", "1", "2", "3", "4"]
  expect levels[0].right == Mount { depth: 100, shims: 13 }
  expect levels[1] == Level { floor: "1", left: Mount { depth: 100, shims: 18 }, right: none }
}

test "the deepest size that fits is used, with shims at either limit" {
  var sheet = samples.plumb_sheet()
  sheet[spot("1", "A", :left)] = 149.9
  sheet[spot("1", "B", :right)] = 173
  levels = plan_of(samples.job_with_sizes([100, 140, 111, 90]), sheet)
  expect levels[0].left == Mount { depth: 111, shims: 2 }
  expect levels[1].left == Mount { depth: 100, shims: 12.9 }
  expect levels[1].right == Mount { depth: 111, shims: 25 }
}

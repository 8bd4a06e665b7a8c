// In the plumb shaft, the center leaves 113 mm between each rail's back and its wall.
import ./samples { spot }
import ./surveys { Sheet }

fn plan_of(job: Job, sheet: Sheet) -> List<Level> {
  plan(job, surveys.collate(job, sheet).readings, Position { x: 50, y: -60 })
}

test "each floor has a bracket and shims on each side that was measured" {
  var sheet = samples.plumb_sheet()
  sheet[spot("1", "A", :left)] = 155
  _ = sheet.swap_remove(spot("1", "B", :right))
  levels = plan_of(samples.job(), sheet)
  expect levels.map(level => level.floor) == ["G", "1", "2", "3", "4"]
  expect levels[0].right == Mount { depth: 100, shims: 13 }
  expect levels[1] == Level { floor: "1", left: Mount { depth: 100, shims: 18 }, right: none }
}

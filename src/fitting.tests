import ./jobs { Gaps }
import ./samples { spot }
import ./surveys { Sheet }

fn fit_of(job: Job, sheet: Sheet) -> Fit { fit(job, surveys.collate(job, sheet).readings) }

test "the rails go in the center when the shims allow it" {
  center = Position { x: 50, y: -60 }
  expect fit_of(samples.job(), samples.plumb_sheet())
    == :placed(Placement { position: center, center })
}

test "a hollow behind a bracket pulls the rails toward it" {
  // Its shims would be 33 mm thick in the center, and 25 is the limit.
  (hollow, x): (Spot, Mm) = each((spot("2", "A", :left), 42), (spot("2", "B", :right), 58))
  var sheet = samples.plumb_sheet()
  sheet[hollow] = 170
  expect fit_of(samples.job(), sheet) == :placed(Placement {
    position: Position { x, y: -60 },
    center: Position { x: 50, y: -60 },
    held_by: hollow,
  })
}

test "a wide gap on one side can't push the other side's shims below their limit" {
  job = Job { ..samples.job(), gaps: Gaps { left: 220, right: 100, front: 30, back: 250 } }
  :placed(placement) = fit_of(job, samples.plumb_sheet()) else panic("expected a position")
  expect placement.center.x == 110 and placement.position.x == 61
}

test "there's no position if both walls need the rails nearer" {
  var sheet = samples.plumb_sheet()
  sheet[spot("G", "A", :left)] = 162
  sheet[spot("4", "B", :right)] = 162
  expect fit_of(samples.job(), sheet) is :placed(_)
  sheet[spot("4", "B", :right)] = 162.1
  expect fit_of(samples.job(), sheet) is :no_position(_)
}

test "nothing is fitted to an empty sheet" { expect fit_of(samples.job(), Map()) is :unmeasured(_) }

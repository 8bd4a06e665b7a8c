import ./jobs { Gaps }
import ./lengths { Mm }
import ./samples { spot }
import ./surveys { Sheet }

fn fit_of(job: Job, sheet: Sheet) -> Fit { fit(job, surveys.collate(job, sheet).readings) }

test "the rails go in the center when the shims allow it" {
  center = Position { x: 50, y: -60 }
  expect fit_of(samples.job(), samples.plumb_sheet())
    == Fit { outcome: :found(Placement { position: center }), center, has_every_wall: true }
}

test "a hollow behind a bracket pulls the rails toward it" {
  // Its shims would be 33 mm thick in the center, and 25 is the limit.
  (hollow, x): (Spot, Mm) = each((spot("2", "A", :left), 42), (spot("2", "B", :right), 58))
  var sheet = samples.plumb_sheet()
  sheet[hollow] = 170
  expect fit_of(samples.job(), sheet) == Fit {
    outcome: :found(Placement { position: Position { x, y: -60 }, held_by: :bracket(hollow) }),
    center: Position { x: 50, y: -60 },
    has_every_wall: true,
  }
}

test "a wide gap on one side can't push the other side's shims below their limit" {
  job = Job { ..samples.job(), gaps: Gaps { left: 220, right: 100, front: 30, back: 250 } }
  fitted = fit_of(job, samples.plumb_sheet())
  placement = fitted.chosen() else panic("expected a position")
  expect fitted.center.x == 110 and placement.position.x == 61
}

test "there's no position if both walls need the rails nearer" {
  var sheet = samples.plumb_sheet()
  sheet[spot("G", "A", :left)] = 162
  sheet[spot("4", "B", :right)] = 162
  expect fit_of(samples.job(), sheet).chosen() is not none
  sheet[spot("4", "B", :right)] = 162.1
  expect fit_of(samples.job(), sheet).outcome is :blocked(_)
}

test "nothing is fitted to an empty sheet" {
  fitted = fit_of(samples.job(), Map())
  expect fitted is Fit { outcome: :found(_), has_every_wall: false, .. }
  expect fitted.chosen() is none
}

// In the plumb shaft, there's x + 63 mm to fill on the left, and 163 - x on the right.
fn x_with_sizes(depths: List<Length>, sheet: Sheet) -> Mm? {
  fitted = fit_of(samples.job_with_sizes(depths), sheet)
  placement = fitted.chosen() else return none
  expect placement.held_by == if placement.position == fitted.center { none } else { :sizes }
  placement.position.x
}

test "mixed sizes keep the rails in the center, where one size has no position" {
  var sheet = samples.plumb_sheet()
  sheet[spot("2", "A", :left)] = 190
  expect x_with_sizes([100], sheet) is none
  expect x_with_sizes([140, 100], sheet) == 50
}

test "of two separate stretches with as much to spare, the left one is chosen" {
  // These suit every bracket from x = 18 to 41, and from 59 to 82.
  sheet = samples.plumb_sheet()
  expect x_with_sizes([120, 79], sheet) == 41

  // A tenth more gap on the left breaks the tie.
  var job = samples.job_with_sizes([120, 79])
  job = Job { ..job, gaps: Gaps { ..job.gaps, left: 180.1 } }
  expect fit_of(job, sheet).judged_position().x == 59
}

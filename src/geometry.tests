// The numbers here were worked out by hand from the example's job.
import ./samples { spot }

const position = Position { x: 45, y: -20 }

test "the rails stand on either side of the car" {
  expect rail_path(samples.job(), position) == RailPath { left_x: 20, right_x: 1470, y: 730 }
}

test "each side has its own clearance and its own gap" {
  (reading, expected_clearance, expected_spare): (Reading, Mm, Mm) = each(
    (Reading { spot: spot("G", "A", :left), distance: 150 }, 195, 15),
    (Reading { spot: spot("G", "B", :right), distance: 148.5 }, 203.5, 23.5),
    (Reading { spot: spot("G", "B", :front), distance: 15 }, -5, -35),
    (Reading { spot: spot("G", "A", :back), distance: 1730 }, 250, 0),
  )
  expect clearance(samples.job(), reading, position) == expected_clearance
  expect spare(samples.job(), reading, position) == expected_spare
}

test "shims fill what the standoff, the rail and the bracket leave" {
  job = samples.job()
  expect shim(job, Reading { spot: spot("G", "A", :left), distance: 150 }, 100, position) == 8
  expect shim(job, Reading { spot: spot("G", "B", :right), distance: 148.5 }, 100, position) == 16.5
}

test "a bracket is only where its own wire meets its own wall" {
  job = samples.job()
  expect has_bracket(job, spot("G", "A", :left)) and has_bracket(job, spot("G", "B", :right))
  expect not has_bracket(job, each(spot("G", "B", :left), spot("G", "A", :right)))
  expect not has_bracket(job, spot("G", "A", each(:front, :back)))
}

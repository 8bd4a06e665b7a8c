test "with no stretches, there's only the center" {
  expect candidates([], 5) == [Tally { at: 5, count: 0 }]
}

test "each stretch offers its end that's nearest the center, and its ends are part of it" {
  stretches = [
    Stretch { from: 20, to: 30 },
    Stretch { from: -9, to: -4 },
    Stretch { from: -4, to: 20 },
    Stretch { from: 20.1, to: 20.1 },
  ]
  expect candidates(stretches, 0) == [
    Tally { at: 0, count: 1 },
    Tally { at: -4, count: 2 },
    Tally { at: 20, count: 2 },
    Tally { at: 20.1, count: 2 },
  ]
}

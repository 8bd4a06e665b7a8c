import ./samples { spot }

test "a full sheet has nothing missing" {
  survey = collate(samples.job(), samples.plumb_sheet())
  expect survey.missing == []
  expect survey.readings.size == 30
  expect survey.readings[0] == Reading { spot: spot("G", "A", :left), distance: 150 }
}

test "a reading is missing even if another wire measured the same wall" {
  var sheet = samples.plumb_sheet()
  _ = sheet.swap_remove(spot("2", "B", :back))
  expect collate(samples.job(), sheet).missing == [spot("2", "B", :back)]
}

test "everything is missing from an empty sheet" {
  survey = collate(samples.job(), Map())
  expect survey.readings == []
  expect survey.missing.size == 30
}

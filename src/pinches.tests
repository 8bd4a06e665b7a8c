import ./analysis
import ./samples { spot }
import ./surveys { Sheet, Spot }

fn pinches_in(sheet: Sheet) -> List<(Spot, Spot, Mm)> {
  analysis.analyze(samples.job(), sheet).pinches
    .map(pinch => (pinch.first.spot, pinch.second.spot, pinch.amount))
}

test "a shaft that's just large enough has no pinch" {
  var sheet = samples.plumb_sheet()
  sheet[spot("3", "A", :left)] = 110
  sheet[spot("3", "B", :back)] = 1680
  expect pinches_in(sheet) == []
}

test "a pinch may be between different floors, on either axis" {
  var sheet = samples.plumb_sheet()
  sheet[spot("1", "A", :left)] = 120
  sheet[spot("4", "B", :right)] = 135
  sheet[spot("2", "B", :front)] = 90
  sheet[spot("3", "A", :back)] = 1689.9
  expect pinches_in(sheet) == [
    (spot("1", "A", :left), spot("4", "B", :right), 5),
    (spot("2", "B", :front), spot("3", "A", :back), 0.1),
  ]
}

test "a pinch is found even if another wall was never measured" {
  var sheet = samples.plumb_sheet()
  sheet.retain((at, _) => at.side != :back)
  sheet[spot("1", "A", :left)] = 100
  expect pinches_in(sheet) == [(spot("1", "A", :left), spot("G", "B", :right), 10)]
}

test "a hidden bulge follows its own axis's pinch, unless it leaves exactly enough room" {
  var sheet = samples.plumb_sheet()
  sheet[spot("1", "A", :left)] = 109.9
  sheet[spot("2", "A", :left)] = 110
  sheet[spot("3", "A", :left)] = 100
  sheet[spot("G", "B", :back)] = 1679
  sheet[spot("1", "B", :back)] = 1675
  sheet[spot("1", "A", :back)] = 1675
  sheet[spot("4", "A", :back)] = 1660
  expect pinches_in(sheet) == [
    (spot("3", "A", :left), spot("G", "B", :right), 10),
    (spot("1", "A", :left), spot("G", "B", :right), 0.1),
    (spot("G", "A", :front), spot("4", "A", :back), 20),
    (spot("G", "A", :front), spot("1", "A", :back), 5),
    (spot("G", "A", :front), spot("1", "B", :back), 5),
    (spot("G", "A", :front), spot("G", "B", :back), 1),
  ]
}

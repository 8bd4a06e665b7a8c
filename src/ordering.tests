import ./mounting { Mount }

fn level(left: Length?, right: Length?) -> Level {
  Level {
    floor: "G",
    left: left.map(depth => Mount { depth, shims: 2 }),
    right: right.map(depth => Mount { depth, shims: 2 }),
  }
}

test "the sizes that are used are counted, shallowest first" {
  expect order([120, 160, 0], [level(120, 0), level(none, 120), level(120, none)])
    == Order { items: [Item { depth: 0, count: 1 }, Item { depth: 120, count: 3 }], unmeasured: 2 }
}

test "nothing is ordered for brackets that weren't measured" {
  expect order([100], [level(none, none)]) == Order { items: [], unmeasured: 2 }
}

// Counts the brackets that an installer is told to fit.
import ./lengths { Length }
import ./mounting { Level }

pub data Item { depth: Length, count: Int }

// There's an item for each size that's used, shallowest first.
pub data Order { items: List<Item>, unmeasured: Int }

pub fn order(sizes: [Length], levels: [Level]) -> Order {
  claim if uses_only(sizes, levels) { is_order(result, levels) }

  var items = List<Item>()
  ascending = sizes.sorted()
  for index, depth in ascending {
    invariant every item in items {
      item.count == times_used(levels, item.depth) and item.count > 0
    }

    invariant every done in 0..index {
      if times_used(levels, ascending[done]) > 0 {
        any item in items { item.depth == ascending[done] }
      }
    }

    invariant every item in items { index > 0 and item.depth <= ascending[index - 1] }
    invariant if Set.of(sizes).size == sizes.size {
      every at in 1..items.size { items[at - 1].depth < items[at].depth }
    }

    count = count_sides(levels, depth)
    if count > 0 { items.push(Item { depth, count }) }
  }

  prove every depth: Length {
    if uses_only(sizes, levels) and times_used(levels, depth) > 0 { ascending.has(depth) }
  }

  Order { items, unmeasured: count_sides(levels, none) }
}

pub spec fn uses_only(sizes: [Length], levels: [Level]) -> Bool {
  Set.of(sizes).size == sizes.size and every level in levels {
    (if level.left is some(mount) { sizes.has(mount.depth) })
      and (if level.right is some(mount) { sizes.has(mount.depth) })
  }
}

// Whether each size that's used is listed once, shallowest first, with its count, and no other is.
pub spec fn is_order(order: Order, levels: [Level]) -> Bool {
  (every item in order.items {
    item.count == times_used(levels, item.depth) and item.count > 0
  })
    and (every depth: Length {
      if times_used(levels, depth) > 0 {
        any item in order.items { item.depth == depth }
      }
    })
    and (every index in 1..order.items.size {
      order.items[index - 1].depth < order.items[index].depth
    })
    and order.unmeasured
      == levels.count(level => level.left is none) + levels.count(level => level.right is none)
}

spec fn times_used(levels: [Level], depth: Length) -> Int {
  levels.count(level => level.left is some(mount) and mount.depth == depth)
    + levels.count(level => level.right is some(mount) and mount.depth == depth)
}

// Counts the brackets of this depth, or for none, those that weren't measured.
fn count_sides(levels: [Level], depth: Length?) -> Int {
  claim if depth is some(size) { result == times_used(levels, size) }

  levels.count(level => level.left?.depth == depth)
    + levels.count(level => level.right?.depth == depth)
}

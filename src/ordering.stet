// Counts the brackets that an installer is told to fit.
import ./lengths { Length }
import ./mounting { Level }

pub data Item { depth: Length, count: Int }

// There's an item for each size that's used, shallowest first.
pub data Order { items: List<Item>, unmeasured: Int }

pub fn order(sizes: [Length], levels: [Level]) -> Order {
  items = sizes.sorted().map(depth => Item { depth, count: count_sides(levels, depth) })
  Order { items: items.filter(item => item.count > 0), unmeasured: count_sides(levels, none) }
}

// Counts the brackets of this depth, or for none, those that weren't measured.
fn count_sides(levels: [Level], depth: Length?) -> Int {
  levels.count(level => level.left?.depth == depth)
    + levels.count(level => level.right?.depth == depth)
}

// Finds the items near an area without looking at them all. The items are grouped in the order
// that they come in, so it's quick if those that follow each other lie close together.

import ./plane { Bounds }

const group_size = 8

// Up to this many items are searched one by one, so the tree of a house's walls allocates nothing.
const few_items = 16

// Level 0 has a box around each group of items, and each later level around groups of those boxes.
pub type BoxTree { count: Size, levels: List<List<Bounds>> }

pub inline fn BoxTree.new(count: Size, bounds_of: fn(Int) -> Bounds) -> BoxTree {
  if count <= few_items { return BoxTree { count, levels: [] } }
  BoxTree { count, levels: levels_above(List.filled_by(count, i => bounds_of(i))) }
}

fn levels_above(items: [Bounds]) -> List<List<Bounds>> {
  var levels = List<List<Bounds>>(), level = grouped(items)
  while level.size > group_size {
    above = grouped(level)
    levels.push(replace(edit level, above))
  }

  levels.push(level)
  levels
}

fn grouped(boxes: [Bounds]) -> List<Bounds> {
  boxes.chunks(group_size).map(group => {
    var all = group[0]
    for box in group { all = all.union(box) }
    all
  })
}

// Whether `matches` is true of some item. It's tried on each item whose box meets the area, and on
// some that don't, in order and at most once each.
pub inline fn BoxTree.any_near(self, area: Bounds, matches: fn(Int) -> Bool) -> Bool {
  var item = 0
  while item < @count {
    if @levels.size > 0 and item % group_size == 0 {
      item = @skip_far_groups(item / group_size, area) * group_size
      if item >= @count { break }
    }

    if matches(item) { return true }
    item += 1
  }

  false
}

// Returns the first group from `first` on whose box meets the area, or one that's past the end.
fn BoxTree.skip_far_groups(self, first: Int, area: Bounds) -> Int {
  var depth = 0, at = first
  while at < @levels[depth].size {
    if @levels[depth][at].meets(area) {
      if depth == 0 { return at }
      depth -= 1
      at *= group_size
    } else {
      at += 1
      while at % group_size == 0 and depth + 1 < @levels.size {
        depth += 1
        at /= group_size
      }
    }
  }

  @levels[0].size
}

// Finds the items near an area without looking at them all. The items are grouped in the order
// that they come in, so it's quick if those that follow each other lie close together.

part proofs/box_tree

import ./plane { Bounds, Point, whole_map }

const group_size = 8

// Up to this many items are searched one by one, so the tree of a house's walls allocates nothing.
const few_items = 16

// Level 0 has a box around each group of items, and each later level around groups of those boxes.
pub type BoxTree { pub readonly count: Size, levels: List<List<Bounds>> }
  claim @levels.is_empty() or @levels[0].size == group_count(@count)
  claim are_nested(@levels)

// The smallest box that the tree has around an item.
pub spec fn BoxTree.box_around(self, item: Int) -> Bounds {
  if @levels.is_empty() { whole_map } else { @levels[0].get(item / group_size) else whole_map }
}

spec fn group_count(count: Int) -> Int { (count + group_size - 1) / group_size }

spec fn are_nested(levels: [List<Bounds>]) -> Bool {
  every depth in 1..levels.size { groups(levels[depth], levels[depth - 1]) }
}

spec fn groups(level: [Bounds], below: [Bounds]) -> Bool {
  level.size == group_count(below.size)
    and every i, box in below { level[i / group_size].surrounds(box) }
}

pub inline fn BoxTree.new(count: Size, bounds_of: fn(Int) -> Bounds) -> BoxTree {
  if count <= few_items { return BoxTree { count, levels: [] } }
  BoxTree { count, levels: levels_above(List.filled_by(count, i => bounds_of(i))) }
}

fn levels_above(items: [Bounds]) -> List<List<Bounds>> {
  claim result.size > 0 and groups(result[0], items) and are_nested(result)

  var levels = List<List<Bounds>>(), level = grouped(items)
  while level.size > group_size {
    above = grouped(level)
    levels.push(replace(edit level, above))
  }

  levels.push(level)
  levels
}

fn grouped(boxes: [Bounds]) -> List<Bounds> {
  claim groups(result, boxes)

  List.filled_by(boxes.size.ceil_div(group_size), i => {
    around_all(boxes[i * group_size..min((i + 1) * group_size, boxes.size)])
  })
}

fn around_all(boxes: [Bounds]) -> Bounds {
  require boxes.size > 0

  claim every box in boxes { result.surrounds(box) }

  var all = boxes[0]
  for box in boxes { all = all.union(box) }
  all
}

// Whether `matches` is true of some item. It's tried on each item whose box meets the area, and on
// some that don't, in order and at most once each.
pub inline fn BoxTree.any_near(self, area: Bounds, matches: fn(Int) -> Bool) -> Bool {
  claim if result {
    any i in 0..@count { matches(i) }
  }

  claim result or every i in 0..@count { not @box_around(i).meets(area) or not matches(i) }

  var item = @next_near(0, area)
  while item < @count {
    invariant every i in 0..item { not @box_around(i).meets(area) or not matches(i) }

    if matches(item) { return true }
    item = @next_near(item + 1, area)
  }

  false
}

// Returns the next item to try, from `first` on, or the number of items if none is left.
pub inline fn BoxTree.next_near(self, first: Size, area: Bounds) -> Size {
  proved require first <= @count

  claim first <= result <= @count
  claim every i in first..result { not @box_around(i).meets(area) }

  if @levels.is_empty() or first % group_size != 0 { return first }
  min(@skip_far_groups(first / group_size, area) * group_size, @count)
}

// Returns the first group from `first` on whose box meets the area, or one that's past the end.
fn BoxTree.skip_far_groups(self, first: Size, area: Bounds) -> Size {
  proved require @levels.size > 0 and first <= @levels[0].size

  claim first <= result <= @levels[0].size
  claim every group in first..result { not @levels[0][group].meets(area) }

  var depth = 0, at: Int = first
  while at < @levels[depth].size {
    invariant 0 <= depth < @levels.size and first <= first_group(at, depth)
    invariant every group in first..min(first_group(at, depth), @levels[0].size) {
      not @levels[0][group].meets(area)
    }

    if @levels[depth][at].meets(area) {
      if depth == 0 { return at }
      depth -= 1
      at *= group_size
    } else {
      proof surrounds_its_groups(self, depth, at)
      at += 1
      while at % group_size == 0 and depth + 1 < @levels.size {
        depth += 1
        at /= group_size
      }
    }
  }

  proof ends_with_the_groups(self, depth, at)
  @levels[0].size
}

// Interleaves the bits of x and y, so that points with close keys tend to be close on the map.
pub fn z_order(point: Point) -> Int { Int.wrap(spread(point.x) | (spread(point.y) << 1)) }

fn spread(coordinate: i32) -> u64 {
  var bits = u64(u32.wrap(coordinate))
  bits = (bits | (bits <<% 16)) & 0x0000_ffff_0000_ffff
  bits = (bits | (bits <<% 8)) & 0x00ff_00ff_00ff_00ff
  bits = (bits | (bits <<% 4)) & 0x0f0f_0f0f_0f0f_0f0f
  bits = (bits | (bits <<% 2)) & 0x3333_3333_3333_3333
  (bits | (bits <<% 1)) & 0x5555_5555_5555_5555
}

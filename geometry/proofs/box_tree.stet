// Why a search of the tree may pass over all the groups under a box that's far away.

part of box_tree

// The groups under the box `at` of a level begin with this one.
spec fn first_group(at: Int, depth: Int) -> Int {
  if depth <= 0 { at } else { first_group(at * group_size, depth - 1) }
}

proof fn groups_are_in_order(earlier: Int, later: Int, depth: Int) {
  require earlier <= later
  decreases max(depth, 0)

  claim first_group(earlier, depth) <= first_group(later, depth)

  if depth > 0 {
    groups_are_in_order(earlier * group_size, later * group_size, depth - 1)
  }
}

proof fn ends_with_the_groups(tree: BoxTree, depth: Int, at: Int) {
  require 0 <= depth < tree.levels.size, at >= tree.levels[depth].size
  decreases depth

  claim first_group(at, depth) >= tree.levels[0].size

  if depth > 0 { ends_with_the_groups(tree, depth - 1, at * group_size) }
}

proof fn surrounds_its_groups(tree: BoxTree, depth: Int, at: Int) {
  require 0 <= depth < tree.levels.size, 0 <= at < tree.levels[depth].size

  claim first_group(at, depth) <= first_group(at + 1, depth)
  claim every group in 0..tree.levels[0].size {
    if first_group(at, depth) <= group < first_group(at + 1, depth) {
      tree.levels[depth][at].surrounds(tree.levels[0][group])
    }
  } by {
    is_under(tree, depth, group)
    box_above_is(group, depth, at)
  }

  groups_are_in_order(at, at + 1, depth)
}

spec fn box_above(group: Int, depth: Int) -> Int {
  if depth <= 0 { group } else { box_above(group, depth - 1) / group_size }
}

proof fn is_under(tree: BoxTree, depth: Int, group: Int) {
  require 0 <= depth < tree.levels.size, 0 <= group < tree.levels[0].size
  decreases depth

  claim 0 <= box_above(group, depth) < tree.levels[depth].size
  claim tree.levels[depth][box_above(group, depth)].surrounds(tree.levels[0][group])

  if depth > 0 { is_under(tree, depth - 1, group) }
}

proof fn box_above_is(group: Int, depth: Int, at: Int) {
  require group >= 0
  decreases max(depth, 0)

  claim box_above(group, depth) >= 0
  claim (box_above(group, depth) >= at) == (group >= first_group(at, depth))
  claim (box_above(group, depth) >= at + 1) == (group >= first_group(at + 1, depth))

  if depth > 0 {
    box_above_is(group, depth - 1, at * group_size)
    box_above_is(group, depth - 1, (at + 1) * group_size)
  }
}

// Why every two buildings are either neighbors, or need no check.

part of survey

import ../../geometry/party_walls { have_party_wall, overlap, walls_of }
import ../../geometry/proofs/closed { are_closed }
import ../../geometry/proofs/neighbors { are_settled, is_building_in, settling_is_mutual }

pub spec fn needs_no_check(a: Plot, b: Plot, seam: Int) -> Bool {
  overlap(a.walls.walls, b.walls.walls, seam) or are_settled(a.room, b.room, seam)
}

spec fn are_rightly_listed(neighbors: [List<Neighbor>], plots: [Plot], seam: Int) -> Bool {
  neighbors.size == plots.size and every first in 0..plots.size {
    every second in neighbors[first] { is_neighbor(first, second, plots, seam) }
  }
}

spec fn are_all_listed(neighbors: [List<Neighbor>], plots: [Plot], seam: Int) -> Bool {
  neighbors.size == plots.size and every i in 0..plots.size {
    every j in 0..plots.size {
      i == j or needs_no_check(plots[i], plots[j], seam) or neighbors[i].any(it => it.index == j)
    }
  }
}

spec fn is_neighbor(first: Int, second: Neighbor, plots: [Plot], seam: Int) -> Bool {
  0 <= first < plots.size
    and second.index < plots.size
    and second.is_joined
      == have_party_wall(plots[first].walls.walls, plots[second.index].walls.walls, seam)
}

spec fn is_right(link: Link, plots: [Plot], seam: Int) -> Bool {
  is_neighbor(link.first, link.second, plots, seam)
}

spec fn are_entries_of(entries: [Entry], plots: [Plot]) -> Bool {
  (every entry in entries {
    entry.index < plots.size and entry.room == plots[entry.index].room
  }) and every i in 0..plots.size { entries.any(entry => entry.index == i) }
}

spec fn is_linked(links: [Link], i: Size, j: Size, plots: [Plot], seam: Int) -> Bool {
  i < plots.size
    and j < plots.size
    and (needs_no_check(plots[i], plots[j], seam)
      or links.any(it => it.first == i and it.second.index == j))
}

// Whether each of the first `done` entries is linked to each later one, if it needs to be.
spec fn are_linked(links: [Link], entries: [Entry], done: Int, plots: [Plot], seam: Int) -> Bool {
  done <= entries.size and every earlier in 0..done {
    every later in earlier + 1..entries.size {
      is_linked(links, entries[earlier].index, entries[later].index, plots, seam)
    }
  }
}

spec fn holds(neighbors: [List<Neighbor>], link: Link) -> Bool {
  link.first < neighbors.size and neighbors[link.first].has(link.second)
}

spec fn holds_just(neighbors: [List<Neighbor>], links: [Link]) -> Bool {
  (every link in links { holds(neighbors, link) and holds(neighbors, link.reversed()) })
    and every first in 0..neighbors.size {
      every second in neighbors[first] {
        any link in links {
          (link.first == first and link.second == second)
            or (link.second.index == first and link.reversed().second == second)
        }
      }
    }
}

proof fn links_make_neighbors(
  links: [Link],
  neighbors: [List<Neighbor>],
  entries: [Entry],
  plots: [Plot],
  seam: Distance,
) {
  require neighbors.size == plots.size, holds_just(neighbors, links), are_entries_of(entries, plots)
  require every link in links { is_right(link, plots, seam) }
  require are_linked(links, entries, entries.size, plots, seam)

  claim are_rightly_listed(neighbors, plots, seam) and are_all_listed(neighbors, plots, seam)

  prove every a in plots {
    every b in plots {
      needs_no_check(a, b, seam) == needs_no_check(b, a, seam)
        and have_party_wall(a.walls.walls, b.walls.walls, seam)
          == have_party_wall(b.walls.walls, a.walls.walls, seam)
    }
  }
}

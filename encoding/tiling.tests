import ../tests/drawing { at }

fn sites_at(centers: [Point]) -> List<Site> {
  List.filled_by(centers.size, i => Site { index: i, id: u64(i), center: centers[i] })
}

test "each site is in one tile, and there are as few tiles as can be" (centers: List<Point>) {
  limit = each(1, 2, 3, 7)
  tiles = split(sites_at(centers), limit)
  expect tiles.size == centers.size.ceil_div(limit) and tiles.all(tile => 1 <= tile.size <= limit)
  ordered = tiles.flat_map(tile => in_writing_order(tile))
  expect ordered.sorted_by(site => site.index) == sites_at(centers)
}

test "a square town is split into its four quarters" {
  tiles = split(sites_at(List.filled_by(64, i => at(i % 8, i / 8))), 16)
  for tile in tiles {
    expect Set.of(tile.map(site => (site.center.x / 4, site.center.y / 4))).size == 1
  }
}

test "a street is written from house to house, whatever their identifiers" {
  street = sites_at([0, 5, 2, 7, 1, 6, 3, 4].map(number => at(1000 * number, 0)))
  expect in_writing_order(street).map(site => site.center.x / 1000) == [0, 1, 2, 3, 4, 5, 6, 7]
}

test "two surveys of one street are written by identifier" {
  street = List.filled_by(20, i => {
    Site { index: i, id: u64(((i % 2) << 40) + i), center: at(1000 * i, 0) }
  })

  expect in_writing_order(street).map(site => site.id).is_sorted()
}

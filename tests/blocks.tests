// Rows that stand back to back, where three or four houses meet at a corner. Each map here is also
// checked against every rule, by the plain model.

import walkmap { Building, Point }
import ./drawing { rectangle }
import ./seams { encoded, houses, in_the_row, is_squared_or_copied }

// The second row is behind the first, and is `offset` further along the street.
fn two_rows(count: Size, width: Int, offset: Int, place: fn(Int, Int) -> Point) -> List<Building> {
  houses(List.filled_by(2 * count, number => {
    (u, v) = (number % count * width + number / count * offset, number / count * -1000)
    rectangle(u, v, width, 1000).map(corner => place(corner.x, corner.y))
  }))
}

test "rows whose party walls don't quite line up are squared" {
  set_time_limit(120s)
  outcome = encoded(two_rows(50, 450, 25, in_the_row))
  expect outcome.methods.all(is_squared_or_copied) and outcome.bytes <= 366
}

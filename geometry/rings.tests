import ../tests/drawing { at, circle, rectangle, ring }

fn is_simple(numbers: [Int]) -> Bool { Walls(ring(numbers)).is_simple() }

test "tidying drops repeated corners, and turns a clockwise ring around" {
  expect tidied(ring([0, 0, 0, 5, 0, 5, 9, 5, 9, 0, 0, 0])) == rectangle(0, 0, 9, 5)
  expect tidied([]) == [] and tidied(ring([1, 1, 1, 1])) == [at(1, 1)]
  expect twice_area(rectangle(3, 4, 9, 5)) == 90
}

test "a simple ring has an area, and doesn't cross, touch or retrace itself" {
  expect is_simple([0, 0, 5, 0, 0, 5]) and is_simple([0, 0, 2, 0, 5, 0, 0, 5])
  expect not is_simple([0, 0, 5, 0]) and not is_simple([0, 0, 2, 0, 5, 0])
  expect not is_simple([0, 0, 5, 5, 5, 0, 0, 5])
  expect not is_simple([0, 0, 6, 0, 6, 6, 3, 0, 0, 6])
  expect not is_simple([0, 0, 9, 0, 5, 0, 5, 5])
  expect not is_simple([0, 0, 5, 0, 5, 0, 0, 5])
}

test "a crossing is found anywhere in a long ring" {
  var corners = circle(0, 0, 10_000, 100)
  expect Walls(corners).is_simple()
  for i in 0..100 {
    corners.swap(i, (i + 1) % 100)
    expect not Walls(corners).is_simple()
    corners.swap(i, (i + 1) % 100)
  }
}

test "a point is located even if it's level with a corner" {
  diamond = ring([0, -40, 40, 0, 0, 40, -40, 0])
  walls = Walls(diamond)
  for x in -50..=50 by 10 {
    for y in -50..=50 by 10 {
      reach = x.abs() + y.abs()
      expect (walls.locate(at(x, y)) is :inside) == (reach < 40)
      expect (walls.locate(at(x, y)) is :on_wall) == (reach == 40)
    }
  }
}

test "the middle of a segment is located even if it's between whole coordinates" {
  walls = Walls(ring([0, -2, 2, 0, 0, 2, -2, 0]))
  for x in -6..=6 {
    for y in -6..=6 {
      place = walls.locate_middle(Segment { from: at(-7, 3), to: at(x + 7, y - 3) })
      expect (place is :inside) == (x.abs() + y.abs() < 4)
      expect (place is :on_wall) == (x.abs() + y.abs() == 4)
    }
  }
}

test "two rings cross, touch or stay apart" {
  tower = circle(0, 0, 1000, 40)
  expect Walls(tower).contact(rectangle(900, 10, 200, 50)) == :crossing
  expect Walls(tower).contact(rectangle(1000, -10, 200, 50)) == :touching
  expect Walls(tower).contact(rectangle(0, 0, 200, 50)) == :apart
}

test "a cell's center lies in that cell" (id: CellId) { expect center(id).cell() == id }

test "a position outside the world comes to its edge" {
  expect Point.near(vector(12.34, 5.0)) == Point { x: 123, y: 50 }
  expect Point.near(vector(-40.0, 5000.0)) == Point { x: 0, y: 7999 }
}

test "neighbors don't wrap around the world's edges" {
  expect neighbor(0, 1, 1) == 121
  expect neighbor(120, -1, 0) is none
  expect neighbor(119, 1, 0) is none
  expect neighbor(5, 0, -1) is none
  expect neighbor(11_999, 0, 1) is none
}

test "a circle has the cells that a search of the whole world finds" (middle: Point, radius: u8) {
  var expected = List<CellId>()
  for id in 0..cell_count {
    if center(id).is_within(radius, middle) { expected.push(id) }
  }

  expect cells_within(radius, middle) == expected
}

fn cells_where(is_inside: fn(Int, Int) -> Bool) -> List<Bool> {
  List.filled_by(cell_count, id => is_inside(id % columns, id / columns))
}

test "nothing has no outline, and everything has one" {
  expect outlines(cells_where((_, _) => false)).is_empty()
  expect outlines(cells_where((_, _) => true)).map(points => points.size) == [440]
}

test "a hole has its own outline, along the edges of its cells" {
  [_, hole] =
    outlines(cells_where((x, y) => not (10 <= x < 20 and 30 <= y < 40))) else panic("expected two")
  (xs, ys) = (hole.map(point => point.x.round()), hole.map(point => point.y.round()))
  expect xs.min() == 80.0 and xs.max() == 160.0 and ys.min() == 240.0 and ys.max() == 320.0
}

type Near = Int where 0 <= it < 6

test "every edge between inside and outside is traced once" (cells: Set<(Near, Near)>) {
  has = cells_where((x, y) => x < 6 and y < 6 and cells.has((x, y)))
  var edges = 0
  for (x, y) in cells {
    for side in 0..4 {
      if not (grid.neighbor(y * columns + x, across[side], down[side]) is some(id) and has[id]) {
        edges += 1
      }
    }
  }

  expect outlines(has).sum(points => points.size) == edges
}

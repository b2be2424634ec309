test "melting stops when the ice is gone, and freezing brings all of it back" {
  var glacier = Glacier(_ => Cell { ice: 12 })
  glacier.melt(7, 5)
  expect glacier.cells[7] == Cell { ice: 7, water: 5 } and glacier.is_solid(7)
  glacier.melt(7, 30)
  expect glacier.cells[7] == Cell { water: 12 } and not glacier.is_solid(7)
  glacier.freeze(7)
  expect glacier.cells[7] == Cell { ice: 12, has_refrozen: true }
  expect glacier.units() == 144_000
}

test "water is poured only where there's room" {
  row = [Cell { water: 30 }, Cell { water: 35 }, Cell { ice: 1 }, Cell { ground: :rock }]
  var glacier = Glacier(id => row.get(id) else Cell {})
  for to in 1..=3 { glacier.pour(0, to, capacity) }
  expect glacier.cells[..4].map(cell => cell.water) == [25, 40, 0, 0]
}

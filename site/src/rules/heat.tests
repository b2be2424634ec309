import ./carving { open_air }
import ./glacier { Cell }

// Its beads are in columns 5, 7, 10, 12 and 15.
fn short_tongue() -> Tongue {
  var tongue = Tongue(Point { x: 400, y: 400 })
  for x in [600, 800, 1000, 1200] { expect tongue.extend(Point { x, y: 400 }, open_air()) }

  tongue
}

fn with_column(column: Int, cell: Cell) -> Glacier {
  Glacier(id => if id % grid.columns == column { cell } else { Cell {} })
}

test "a cold pocket or a pool chills just the stretch that lies in it" {
  pocket = with_column(12, Cell { chill: 70 })
  expect gains(short_tongue(), pocket, false, 0)[..6] == [-24, -94, -24, -24, 900, 900]
  pool = with_column(7, Cell { water: 40 })
  expect gains(short_tongue(), pool, false, 0)[..6] == [-24, -24, -24, -46, 900, 900]
}

test "melting chills the tip, and breath warms from the mouth" {
  air = open_air()
  expect gains(short_tongue(), air, true, 0)[..5] == [-48, -44, -40, -36, 900]
  expect gains(short_tongue(), air, false, 3)[..5] == [-24, -24, 250, 250, 900]
}

test "refrozen ice grips the tongue, and the old rime doesn't" {
  tip = short_tongue().tip()
  expect is_gripped(tip, with_column(16, Cell { ice: 40, has_refrozen: true }))
  expect not is_gripped(tip, with_column(16, Cell { ice: 12 }))
  expect not is_gripped(tip, with_column(16, Cell { has_refrozen: true }))
}

test "refrozen ice chills just the stretch that it grips" {
  wall = with_column(16, Cell { ice: 40, has_refrozen: true })
  expect gains(short_tongue(), wall, false, 0)[..5] == [-54, -24, -24, -24, 900]
}

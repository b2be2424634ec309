import test_tabs { TestColor, open_blank_tab, wait }
import ../earlier_visit { store_entry }
import ../helpers { color_at }
import ../rules/glacier { Cell }
import ../rules/grid { Point }
import ../rules/terrain { Terrain }
import ../twin { Twin }

with test_tabs

type Look = tunnel | water | old_ice | new_ice | salt | other

fn look_of(color: TestColor) -> Look {
  TestColor { r, g, b, .. } = color
  if r < 50 and g < 70 and b < 100 { return :tunnel }
  if r < 70 and 110 < g < 150 and b > g + 40 { return :water }
  if g > 200 and g > r + 70 and g >= b - 5 { return :new_ice }
  if g > 190 and g > r + 30 and b > g + 10 { return :old_ice }
  if g > 200 and g < r + 20 { :salt } else { :other }
}

fn look_at(twin: Twin, id: CellId) -> Look {
  at = grid.center(id).pixels()
  look_of(color_at(twin.tab, at.x, at.y))
}

// All the ways that one kind of cell looks, in a clear patch to the left of the god. Edges are
// smoothed and shaded, so this reads only the cells whose neighbors are of that kind too.
fn looks(twin: Twin, is_of_kind: fn(Cell) -> Bool) -> List<Look> {
  cells = twin.saga.world.glacier.cells
  var found = List<Look>()
  for id in grid.cells_within(700, Point { x: 1700, y: 3400 }) {
    if grid.cells_within(grid.cell_size, grid.center(id)).all(near => is_of_kind(cells[near])) {
      look = look_at(twin, id)
      if not found.has(look) { found.push(look) }
    }
  }

  found
}

test "a pool is drawn where the water lies, and refreezes into ice of another color" {
  set_time_limit(120s)
  var twin = Twin()
  twin.hold_at(180.0, 370.0)
  twin.play_frames(8)
  twin.let_go()
  twin.play_frames(2)
  expect looks(twin, cell => cell.units() == 0) == [:tunnel]
  expect looks(twin, cell => cell.water == capacity) == [:water]

  twin.play_frames(40)
  expect looks(twin, cell => cell.ice > 0 and cell.has_refrozen) == [:new_ice]
  expect looks(twin, cell => cell == Cell { ice: 12 }) == [:old_ice]
  expect looks(twin, cell => cell == Cell { ice: 12, ground: :salt }) == [:salt]
}

test "water that drains into a hollow is seen to fall" {
  set_time_limit(120s)
  var twin = Twin(), falling = List<Look>()
  twin.hold_at(200.0, 400.0)
  twin.play_frames(8)
  twin.hold_at(215.0, 520.0)
  for _ in 0..10 {
    twin.play_frames(1)
    cells = twin.saga.world.glacier.cells
    for id in grid.cells_within(250, Point { x: 2200, y: 5750 }) {
      if cells[id].water >= 8 and cells[id + columns].room() > capacity / 2 {
        falling.push(look_at(twin, id))
      }
    }
  }

  expect not falling.is_empty() and falling.all(look => look == :water)
}

test "boulders are drawn where the rules have them" {
  set_time_limit(120s)
  tab = open_blank_tab()
  store_entry(tab, 3)
  tab.visit("/")
  wait(100ms)
  for boulder in Terrain(3).boulders {
    inside = color_at(tab, boulder.middle.x, boulder.middle.y + boulder.radius - 14.0)
    outside = color_at(tab, boulder.middle.x + boulder.radius + 8.0, boulder.middle.y)
    expect inside.b < inside.r < 140 and outside.b > 140
  }
}

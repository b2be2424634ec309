import test_tabs { BrowserTab }
import ../helpers { color_at }
import ../rules/carving { carved, cell_at, is_among }
import ../rules/grid { CellId }
import ../twin { Twin }

with test_tabs

// A cave below the surface, from whose roof a block of 2 by 4 hangs by a neck.
fn is_cave(id: CellId) -> Bool {
  is_among(id, 13, 35, 26, 48) and id != cell_at(20, 35) and not is_among(id, 19, 36, 20, 39)
}

// How white the block's lower half is. The cave is dark, and water has hardly any red.
fn whiteness(tab: BrowserTab) -> Int {
  [cell_at(19, 38), cell_at(20, 38), cell_at(19, 39), cell_at(20, 39)].sum(id => {
    at = grid.center(id).pixels()
    Int(color_at(tab, at.x, at.y).r)
  }) / 4
}

test "a crumb goes in a puff of snow, which has gone within a second" {
  set_time_limit(5m)
  for is_still in [false, true] {
    var twin = Twin.at_dawn_after(carved(1, id => is_cave(id)))
    twin.tab.set_reduced_motion(is_still)
    twin.hold_at(164.0, 254.0)
    while twin.saga.world.glacier.is_solid(cell_at(20, 39)) { twin.play_frames(1) }
    expect whiteness(twin.tab) > 150
    twin.let_go()
    twin.play_frames(3)
    expect whiteness(twin.tab) < 60
    twin.tab.close()
  }
}

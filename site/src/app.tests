import test_tabs { open_tab, wait }
import ./helpers { color_at }
import ./rules/terrain { Terrain }

with test_tabs

test "hollows and cold pockets are drawn where the rules have them" {
  tab = open_tab("/")
  wait(100ms)
  expect color_at(tab, 850.0, 300.0).g > 180
  for hollow in Terrain(1).hollows {
    expect color_at(tab, hollow.middle.x, hollow.middle.y).g < 60
  }

  for pocket in Terrain(1).cold_pockets {
    color = color_at(tab, pocket.middle.x, pocket.middle.y)
    expect color.g < 140 and color.b > 160
  }
}

import test_tabs { becomes_true, css, role, wait }
import ./helpers { Count, color_at, hold_at, open_game, water_count }
import ./rules/terrain { Terrain }

with test_tabs

test "the gauges count down the day, and follow the tongue's warmth out and back" {
  set_time_limit(120s)
  tab = open_game()
  expect tab.texts(css(".gauge"))
    == ["The first day 40 s", "Búri wakes at 90% 0%", "Coldest stretch 38 °C"]

  // The open air takes 1.44 degrees a second.
  hold_at(tab, 500.0, 200.0)
  wait(4.5s)
  expect tab.texts(css(".gauge dd")) == ["36 s", "0%", "32 °C"]
  tab.pointer_up()
  wait(1s)
  expect tab.texts(css(".gauge dd")) == ["35 s", "0%", "38 °C"]
}

test "ice turns to water and back, and the total that's shown stays the same" {
  set_time_limit(120s)
  total = 12 * Terrain(1).world().glacier.cells.count(cell => cell.ice > 0)
  tab = open_game()
  expect water_count(tab) == Count { ice: total, water: 0, total }
  hold_at(tab, 200.0, 400.0)
  wait(2s)
  melted = water_count(tab).water
  expect melted > 500 and water_count(tab) == Count { ice: total - melted, water: melted, total }
  tab.pointer_up()
  wait(4s)
  left = water_count(tab).water
  expect left < melted and water_count(tab) == Count { ice: total - left, water: left, total }
}

test "the stretch in a cold pocket turns blue, then sticks, and is breathed free" {
  set_time_limit(120s)
  tab = open_game()
  pocket = Terrain(1).cold_pockets[0].middle
  hold_at(tab, pocket.x, pocket.y)
  expect becomes_true(10s, () => tab.has_text(role(:status), "turning blue"))
  tip = color_at(tab, pocket.x - 4.0, pocket.y)
  expect tip.b > 190 and tip.b > tip.r + 90 and tip.g > tip.r
  expect becomes_true(4s, () => tab.has_text(role(:status), "Frozen fast"))

  tab.pointer_up()
  wait(1s)
  expect tab.texts(css(".warmth.blue dd")) == ["0 °C"]
  expect color_at(tab, pocket.x - 4.0, pocket.y).g > 140
  expect becomes_true(10s, () => tab.has_text(role(:status), "lick again"))
}

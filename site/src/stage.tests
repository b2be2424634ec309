import test_tabs { css, open_tab, role, wait }
import ./helpers { color_at, hold_at, is_blue, open_game }
import ./rules/terrain { Terrain }

with test_tabs

test "with a whole second between frames, six of them show blue before the tongue sticks" {
  set_time_limit(120s)
  tab = open_tab("/")
  tab.set_frame_rate(1)
  wait(1s)
  pocket = Terrain(1).cold_pockets[0].middle
  hold_at(tab, pocket.x, pocket.y)
  var blue_frames = 0
  for _ in 0..40 {
    wait(1s)
    if tab.has_text(role(:status), "Frozen fast") { break }
    if is_blue(color_at(tab, pocket.x - 4.0, pocket.y)) { blue_frames += 1 }
  }

  expect tab.has_text(role(:status), "Frozen fast") and blue_frames == 6
}

test "the day stands still while the tab is hidden" {
  set_time_limit(120s)
  tab = open_game()
  hold_at(tab, 500.0, 200.0)
  wait(2.4s)
  expect tab.texts(css(".daylight dd")) == ["38 s"]
  tab.hide()
  wait(1m)
  tab.show()
  expect tab.texts(css(".daylight dd")) == ["38 s"]
  wait(2s)
  expect tab.texts(css(".daylight dd")) == ["36 s"]
}

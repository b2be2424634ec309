import test_tabs { wait }
import ./helpers { color_at, hold_at, is_pink, on_screen, open_game, point_at, stage }

with test_tabs

test "the tip follows a held pointer, and letting go leaves an empty tunnel" {
  set_time_limit(120s)
  tab = open_game()
  point_at(tab, 200.0, 330.0)
  wait(1s)
  expect color_at(tab, 226.0, 284.0).g > 180

  tab.pointer_down()
  wait(2s)
  expect is_pink(color_at(tab, 200.0, 330.0))
  point_at(tab, 150.0, 400.0)
  wait(2s)
  expect is_pink(color_at(tab, 150.0, 400.0))

  tab.pointer_up()
  wait(2s)
  expect not is_pink(color_at(tab, 150.0, 400.0))
  expect color_at(tab, 226.0, 284.0).g < 70
}

test "the arrow keys steer the tip, and it comes home when they're let go" {
  set_time_limit(120s)
  tab = open_game()
  tab.key_down("right")
  wait(1s)
  expect is_pink(color_at(tab, 500.0, 220.0))
  tab.key_up("right")
  wait(2s)
  expect not is_pink(color_at(tab, 500.0, 220.0))
}

test "on a phone a second finger doesn't take the tongue, and an interrupted touch lets it go" {
  set_time_limit(120s)
  tab = open_game()
  tab.resize(390, 800, pixel_ratio: 3.0)
  (x, y) = on_screen(tab, 600.0, 200.0)
  tab.finger_down(stage(), x, y)
  tab.finger_down(stage(), x, y + 100.0, finger: 2)
  tab.finger_up(finger: 2)
  wait(2s)
  expect is_pink(color_at(tab, 600.0, 200.0))
  tab.cancel_touch()
  wait(1s)
  expect not is_pink(color_at(tab, 600.0, 200.0))
}

import random
import test_tabs { BrowserTab, css, role, wait }
import ./earlier_visit { unlock, show_evening }
import ./helpers {
  agree_to_start_over, color_at, hold_at, is_pink, map_place, on_screen, open_game, open_slow_game,
  point_at, stage, tally, water_count,
}
import ./rules/designs { design }
import ./rules/player { nearly_free, woken_after }
import ./rules/snapshot { Snapshot }

with test_tabs

test "the tip follows a held pointer, and letting go leaves an empty tunnel" {
  set_time_limit(120s)
  tab = open_game()
  point_at(tab, 200.0, 330.0)
  wait(1s)
  expect color_at(tab, 226.0, 284.0).g > 180

  tab.pointer_down()
  wait(2s)
  expect is_pink(color_at(tab, 200.0, 330.0))
  point_at(tab, 150.0, 400.0)
  wait(2s)
  expect is_pink(color_at(tab, 150.0, 400.0))

  tab.pointer_up()
  wait(2s)
  expect not is_pink(color_at(tab, 150.0, 400.0))
  expect color_at(tab, 226.0, 284.0).g < 70
}

test "each arrow key steers the tip its own way, and it comes home when that's let go" {
  set_time_limit(120s)
  tab = open_game()

  // Going down, the tip slides a little to the left as it meets the ice.
  ways = [
    ("right", 500.0, 220.0), ("left", 100.0, 220.0), ("up", 262.0, 30.0), ("down", 254.0, 290.0),
  ]
  for (key, x, y) in ways {
    tab.key_down(key)
    wait(1s)
    expect is_pink(color_at(tab, x, y))
    tab.key_up(key)
    wait(2s)
    expect not is_pink(color_at(tab, x, y))
  }
}

test "she licks on for a fifth of a second after the last arrow is let go, and no longer" {
  set_time_limit(120s)
  tab = open_game()
  tab.set_frame_rate(10)
  tab.key_down("down")
  wait(600ms)
  tab.key_up("down")
  at_release = water_count(tab).ice
  wait(200ms)
  soon_after = water_count(tab).ice
  wait(200ms)
  expect soon_after < at_release and water_count(tab).ice >= soon_after
}

fn is_home(tab: BrowserTab) -> Bool { tab.has_text(role(:status), "lick again") }

test "the tongue is let go when the window loses the focus, whether a key or the pointer held it" {
  set_time_limit(120s)
  tab = open_game()
  for is_by_key in [true, false] {
    if is_by_key { tab.key_down("right") } else { hold_at(tab, 500.0, 200.0) }
    wait(1s)
    expect not is_home(tab)
    tab.hide()
    tab.show()
    wait(2s)
    expect is_home(tab)
  }
}

test "the browser's own shortcuts with an arrow don't start the day" {
  set_time_limit(120s)
  tab = open_game()
  for modifier in ["alt", "ctrl", "meta"] {
    tab.key_down(modifier)
    tab.key_down("down")
    wait(1.4s)
    tab.key_up("down")
    tab.key_up(modifier)
    expect tab.texts(css(".daylight dd")) == ["40 s"]
  }
}

test "on a phone a second finger doesn't take the tongue, and an interrupted touch lets it go" {
  set_time_limit(120s)
  tab = open_game()
  tab.resize(390, 800, pixel_ratio: 3.0)
  (x, y) = on_screen(tab, 600.0, 200.0)
  tab.finger_down(stage(), x, y)
  tab.finger_down(stage(), x, y + 100.0, finger: 2)
  tab.finger_up(finger: 2)
  wait(2s)
  expect is_pink(color_at(tab, 600.0, 200.0))
  tab.cancel_touch()
  wait(1s)
  expect not is_pink(color_at(tab, 600.0, 200.0))
}

fn show_first_evening(tab: BrowserTab) { show_evening(tab, Snapshot(1, nearly_free())) }

fn show_win(tab: BrowserTab) { show_evening(tab, Snapshot(1, woken_after(3300))) }

// The second press comes 150 ms after the first, on whatever is there by then.
fn press_twice(tab: BrowserTab, target: Str, is_by_finger: Bool) {
  button = tab.bounding_box(target)
  (x, y) = (button.x + button.width / 2.0, button.y + button.height / 2.0)
  tab.set_frame_rate(20)
  if is_by_finger { tab.tap(target) } else { tab.click(target) }
  wait(150ms)
  if is_by_finger { tab.finger_down(css("main"), x, y) } else { tab.pointer_down() }
  wait(100ms)
  if is_by_finger { tab.finger_up() } else { tab.pointer_up() }
  tab.set_frame_rate(4)
  wait(3s)
}

test "a double click or tap on the button that brings a dawn doesn't begin the day" {
  set_time_limit(5m)
  tab = open_slow_game()
  for is_by_finger in [false, true] {
    show_first_evening(tab)
    press_twice(tab, "Begin day 2", is_by_finger)
    expect tally(tab, "header")[0] == "40.0 s" and tab.has_text(role(:status), "first lick")
  }

  show_win(tab)
  press_twice(tab, "Next glacier", false)
  expect tally(tab, "header")[0] == "0.0 s" and tab.has_text(css(".welcome"), "Glacier 2:")
  expect tab.texts(role(:status)) == [design(2).news]
}

// Every way for the last dialog to close on a dawn.
type WayOut =
  | begin_day
  | enter_key
  | next_glacier
  | try_again
  | map_from_evening
  | keep_licking
  | escape
  | click_outside
  | start_over
  | agree_to_start_over
  | map_from_pause
  | agree_to_leave

fn pause_at_second_dawn(tab: BrowserTab) {
  show_first_evening(tab)
  tab.click("Begin day 2")
  wait(1s)
  tab.press("p")
}

fn pause_during_second_day(tab: BrowserTab) {
  show_first_evening(tab)
  tab.click("Begin day 2")
  tab.key_down("up")
  wait(1s)
  tab.press("p")
  tab.key_up("up")
}

fn choose_glacier_two(tab: BrowserTab) {
  unlock(tab, 2)
  tab.click("Map")
  tab.click(map_place(2))
}

// Each story starts in a new game, and ends at the moment that its dialog closes.
fn close_on_dawn(tab: BrowserTab, way: WayOut) {
  match way {
    :begin_day => {
      show_first_evening(tab)
      tab.click("Begin day 2")
    }
    :enter_key => {
      show_first_evening(tab)
      tab.press("enter")
    }
    :next_glacier => {
      show_win(tab)
      tab.click("Next glacier")
    }
    :try_again => {
      show_win(tab)
      tab.click("Try this one again")
    }
    :map_from_evening => {
      show_first_evening(tab)
      choose_glacier_two(tab)
    }
    :keep_licking => {
      pause_at_second_dawn(tab)
      tab.click("Keep licking")
    }
    :escape => {
      pause_at_second_dawn(tab)
      tab.press("escape")
    }
    :click_outside => {
      pause_at_second_dawn(tab)
      tab.point_at(css("dialog"), -20.0, 20.0)
      tab.pointer_down()
      tab.pointer_up()
    }
    :start_over => {
      tab.press("p")
      tab.click("Start over")
    }
    :agree_to_start_over => {
      pause_during_second_day(tab)
      tab.click("Start over")
      agree_to_start_over(tab)
    }
    :map_from_pause => {
      pause_at_second_dawn(tab)
      choose_glacier_two(tab)
    }
    :agree_to_leave => {
      pause_during_second_day(tab)
      choose_glacier_two(tab)
      tab.click("Leave")
    }
  }

  expect tab.count(css("dialog")) == 0
  tab.set_frame_rate(10)
}

fn dawn(tab: BrowserTab) -> List<Text> { tab.texts(css("header .tally, .welcome, .advice")) }

test "however a dialog closes on a dawn, only a press that's held at half a second begins the day" {
  set_time_limit(10m)
  way = each(WayOut.all)
  var rng = random.new(u64(Int(way)))
  tab = open_slow_game()
  close_on_dawn(tab, way)
  at_dawn = dawn(tab)

  // Each tenth of a second has a press, by the mouse or a finger.
  for _ in 0..4 {
    (x, y) = (F64(rng.between(50, 650)), F64(rng.between(100, 400)))
    is_by_finger = rng.chance(0.5)
    tab.point_at(stage(), x, y)
    if is_by_finger { tab.finger_down(stage(), x, y) } else { tab.pointer_down() }
    wait(100ms)
    if is_by_finger { tab.finger_up() } else { tab.pointer_up() }
  }

  is_held = Int(way) % 2 == 0
  tab.pointer_down()
  wait(90ms)
  expect dawn(tab) == at_dawn
  if not is_held { tab.pointer_up() }
  wait(110ms)
  expect (dawn(tab) != at_dawn) == is_held
}

test "an arrow begins the day at once, even with a press waiting, and by daylight so does a press" {
  set_time_limit(5m)
  tab = open_slow_game()
  for is_pressing in [false, true] {
    close_on_dawn(tab, :begin_day)
    wait(200ms)
    if is_pressing { hold_at(tab, 500.0, 200.0) }
    tab.key_down("right")
    wait(100ms)
    expect tally(tab, "header")[0] == "40.1 s"
    tab.key_up("right")
    if is_pressing { tab.pointer_up() }
  }

  wait(1s)
  tab.press("p")
  tab.click("Keep licking")
  wait(200ms)
  hold_at(tab, 262.0, 300.0)
  before = water_count(tab).ice
  wait(200ms)
  expect water_count(tab).ice < before
}

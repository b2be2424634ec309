import test_tabs { css, wait }
import ./helpers { agree_to_start_over, hold_at, open_game }

with test_tabs

test "a pause stops the sun and the cold, and a key that's let go meanwhile isn't left held" {
  set_time_limit(120s)
  tab = open_game()
  tab.key_down("up")
  wait(2.4s)
  tab.press("p")
  tab.key_up("up")
  wait(3s)
  expect tab.texts(css("h2")) == ["How to play"]
  tab.press("escape")
  expect tab.texts(css(".gauge dd")) == ["38 s", "0%", "35 °C"]
  wait(1s)
  expect tab.texts(css(".gauge dd")) == ["37 s", "0%", "38 °C"]
}

test "starting over puts all the ice back" {
  set_time_limit(120s)
  tab = open_game()
  fresh = tab.texts(css(".gauge, .water-count"))
  hold_at(tab, 330.0, 410.0)
  wait(3s)
  tab.pointer_up()
  expect tab.texts(css(".gauge, .water-count")) != fresh
  tab.click("Pause and help")
  tab.click("Start over")
  agree_to_start_over(tab)
  wait(1s)
  expect tab.texts(css(".gauge, .water-count")) == fresh and tab.count(css("dialog")) == 0
}

const question = "Start this glacier over?"

test "the game stands still while it asks, and declining or Escape loses nothing" {
  set_time_limit(120s)
  tab = open_game()
  hold_at(tab, 330.0, 410.0)
  wait(2s)
  tab.pointer_up()
  tab.press("p")
  paused = tab.screen()
  for is_by_key in [true, false] {
    tab.click("Start over")
    tab.press("p")
    wait(3s)
    expect tab.is_visible(question)
    if is_by_key { tab.press("escape") } else { tab.click("Keep this game") }
    wait(1s)
    expect tab.screen() == paused
  }
}

test "starting over doesn't ask before the first lick" {
  set_time_limit(120s)
  tab = open_game()
  tab.press("p")
  tab.click("Start over")
  expect tab.count(css("dialog")) == 0
}

import test_tabs { css, wait }
import ./helpers { hold_at, open_game }

with test_tabs

test "a pause stops the sun and the cold, and a key that's let go meanwhile isn't left held" {
  set_time_limit(120s)
  tab = open_game()
  tab.key_down("up")
  wait(2.4s)
  tab.press("p")
  tab.key_up("up")
  wait(3s)
  expect tab.texts(css("h2")) == ["How to play"]
  tab.press("escape")
  expect tab.texts(css(".gauge dd")) == ["38 s", "0%", "35 °C"]
  wait(1s)
  expect tab.texts(css(".gauge dd")) == ["37 s", "0%", "38 °C"]
}

test "starting over puts all the ice back" {
  set_time_limit(120s)
  tab = open_game()
  fresh = tab.texts(css(".gauge, .water-count"))
  hold_at(tab, 330.0, 410.0)
  wait(3s)
  tab.pointer_up()
  expect tab.texts(css(".gauge, .water-count")) != fresh
  tab.click("Pause and help")
  tab.click("Start over")
  wait(1s)
  expect tab.texts(css(".gauge, .water-count")) == fresh and tab.count(css("dialog")) == 0
}

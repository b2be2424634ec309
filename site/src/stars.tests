import test_tabs { css }
import ./earlier_visit { show_evening }
import ./helpers { open_slow_game, saved_picture, stars_shown, tally, wake_him }
import ./rules/player { nearly_free, woken_after }
import ./rules/snapshot { Snapshot }

with test_tabs

test "waking him after 1,200 ticks of day 2 earns three stars, even with a minute's pause" {
  set_time_limit(10m)
  tab = open_slow_game()
  show_evening(tab, Snapshot(1, nearly_free()))
  expect tab.count(css(".star")) == 0
  wake_him(tab, 1200, pause: 1m)
  expect tally(tab, "dialog") == ["60.0 s", "0"] and stars_shown(tab) == 3
  expect tab.texts(css(".earned li")) == ["Woke Búri", "Never froze fast", "At or under par"]
  tab.click("Next glacier")
  expect tab.has_text(css(".welcome"), "Glacier 2:")
}

test "one tick later it's two, and the evening says that par was missed" {
  set_time_limit(10m)
  tab = open_slow_game()
  show_evening(tab, Snapshot(1, nearly_free()))
  wake_him(tab, 1201)
  expect tally(tab, "dialog") == ["60.1 s", "0"] and stars_shown(tab) == 2
  expect tab.texts(css(".missed")) == ["Missed par by 0.1 s"]

  shown = tab.texts(css("dialog"))
  tab.reload()
  expect tab.texts(css("dialog")) == shown and stars_shown(tab) == 2
}

test "the evening says how often the tongue froze, and the saved picture changes with the stars" {
  set_time_limit(10m)
  tab = open_slow_game()
  win = Snapshot(1, woken_after(3300))
  show_evening(tab, win)
  with_three = saved_picture(tab)
  show_evening(tab, Snapshot { ..win, freezes: 2 })
  expect tab.texts(css(".missed")) == ["Missed: the tongue froze fast 2 times"]
  expect saved_picture(tab) != with_three
}

// What two tabs of one browser do to each other's kept games, while there's room to store them.
import json
import test_tabs { css, wait }
import ./earlier_visit { evening_of, remember, show_evening, winning_evening }
import ./helpers {
  agree_to_start_over, is_evening_of, is_untouched, let_day_pass, lick_for, open_map,
  open_slow_game, portraits, tally, visit_glacier_two_and_return, wake_him,
}
import ./rules/player { nearly_free, woken_after }
import ./rules/snapshot { Snapshot }

with test_tabs

test "of two tabs that play at once, the later evening is kept, and neither disturbs the other" {
  set_time_limit(10m)
  (first, second) = (open_slow_game(), open_slow_game())
  lick_for(first, 4s)
  let_day_pass(second)
  expect portraits(first).size == 1 and portraits(first) != portraits(second)

  third = open_slow_game()
  expect portraits(third) == ["Day 1: 0%"] and portraits(second) == ["Day 1: 0%"]
}

test "two tabs' wins make one record, and starting over in one doesn't drop the other's evening" {
  set_time_limit(10m)
  (first, second) = (open_slow_game(), open_slow_game())
  day_one = Snapshot(1, nearly_free())
  show_evening(first, Snapshot { ..day_one, freezes: 1 })
  wake_him(first, 10 * 60)
  expect tally(first, "dialog") == ["50.0 s", "1"]

  kept = first.stored(:local, "game")
  second.press("p")
  second.click("Start over")
  expect second.count(css("dialog")) == 0 and second.stored(:local, "game") == kept

  // The second tab gets its first day by way of the map, so that it's never reloaded.
  remember([day_one])
  visit_glacier_two_and_return(second)
  wake_him(second, 30 * 60)
  expect tally(second, "dialog") == ["70.0 s", "0"] and tally(first, "dialog") == ["50.0 s", "1"]
  third = open_slow_game()
  open_map(third)
  expect third.texts(css(".times"))[0] == "Par 60 s · Best 50.0 s"
  expect third.count(css(".map .star.lit")) == 3
}

test "a tab neither replaces nor drops another glacier's game" {
  set_time_limit(10m)
  old_tab = open_slow_game()
  remember([evening_of(7, 1)])
  let_day_pass(old_tab)
  expect is_evening_of(old_tab, 1)
  old_tab.click("Begin day 2")
  old_tab.press("p")
  old_tab.click("Start over")
  agree_to_start_over(old_tab)
  expect is_untouched(old_tab, 1)

  new_tab = open_slow_game()
  expect is_evening_of(new_tab, 7) and new_tab.is_visible("Begin day 2")
}

test "the next glacier opens at its kept evening, and only the game that's left is dropped" {
  set_time_limit(10m)
  remember([winning_evening(6)])
  old_tab = open_slow_game()
  remember([evening_of(7, 1)])
  old_tab.click("Next glacier")
  expect is_evening_of(old_tab, 7) and old_tab.is_focused("Begin day 2")
  expect old_tab.stored(:local, "game/6") is none

  new_tab = open_slow_game()
  expect is_evening_of(new_tab, 7) and new_tab.is_visible("Begin day 2")
}

test "dropping a game leaves it open in another tab" {
  set_time_limit(10m)
  remember([evening_of(1, 3)])
  (first, second) = (open_slow_game(), open_slow_game())
  shown = second.screen()
  first.click("Next glacier")
  wait(1s)
  expect second.screen() == shown and second.texts(css("h2")) == ["Búri is free!"]
}

test "a win that another tab has dropped is gone once this tab leaves it" {
  set_time_limit(5m)
  remember([Snapshot(1, woken_after(3300))])
  (first, second) = (open_slow_game(), open_slow_game())
  second.click("Try this one again")
  expect first.texts(css("h2")) == ["Búri is free!"]
  visit_glacier_two_and_return(first)
  expect first.has_text(css(".welcome"), "Glacier 1:") and first.count(css("dialog")) == 0
  expect tally(first, "header") == ["0.0 s", "0"]
}

test "a tab doesn't drop an evening that has replaced the one that it opened" {
  set_time_limit(10m)
  remember([evening_of(1, 3)])
  tab = open_slow_game()
  later = evening_of(1, 1)
  remember([later])
  tab.click("Try this one again")
  expect is_untouched(tab, 1) and tab.stored(:local, "game") == json.encode(later)
}

// What becomes of an evening when the browser has no room for it, in one tab and in two.
import json
import random
import test_tabs { BrowserTab, css }
import ./earlier_visit { evening_of, remember, unlock, winning_evening }
import ./helpers {
  begin_day, is_evening_of, is_untouched, let_day_pass, lick_for, map_states, open_map,
  open_slow_game, portraits, visit_glacier_two_and_return, wake_him,
}
import ./rules/player { nearly_free }
import ./rules/snapshot { Snapshot }

with test_tabs

test "if the browser can't store a game, play goes on, and the evening before stays kept" {
  set_time_limit(10m)
  remember([evening_of(1, 1)])
  tab = open_slow_game()
  tab.set_storage_full(true)
  tab.click("Begin day 2")
  let_day_pass(tab)
  begin_day(tab, 3)
  lick_for(tab, 2.5s)
  expect tab.texts(css(".daylight")) == ["The third day 38 s"]
  tab.reload()
  expect portraits(tab).size == 1
}

test "trying a glacier again drops its game, even if the browser has no room" {
  set_time_limit(10m)
  remember([winning_evening(3)])
  tab = open_slow_game()
  expect tab.texts(css("h2")) == ["Búri is free!"]
  tab.set_storage_full(true)
  tab.click("Try this one again")
  tab.reload()
  expect is_untouched(tab, 3)
}

test "a glacier that was reached while the browser had no room is kept once it has" {
  set_time_limit(10m)
  remember([winning_evening(8)])
  tab = open_slow_game()
  tab.set_storage_full(true)
  tab.click("Next glacier")
  tab.set_storage_full(false)
  let_day_pass(tab)
  tab.reload()
  expect is_evening_of(tab, 9) and portraits(tab) == ["Day 1: 0%"]
}

test "an evening that the browser couldn't store is still there after a visit to another glacier" {
  set_time_limit(5m)
  remember([evening_of(2, 1), Snapshot(1, nearly_free())])
  tab = open_slow_game()
  tab.set_storage_full(true)
  wake_him(tab, 300)
  shown = tab.texts(css("dialog"))
  visit_glacier_two_and_return(tab)
  expect tab.texts(css("dialog")) == shown and portraits(tab).size == 2
  tab.click("Try this one again")
  open_map(tab)
  expect map_states(tab)[..2] == ["", "Game waiting"] and tab.is_visible("3 of 27 stars")
}

// A tab on a second evening that the browser refused, though it has room again now.
fn with_refused_evening() -> BrowserTab {
  remember([Snapshot(1, nearly_free())])
  tab = open_slow_game()
  unlock(tab, 2)
  tab.set_storage_full(true)
  tab.click("Begin day 2")
  let_day_pass(tab)
  tab.set_storage_full(false)
  tab
}

// The headline and the portraits that a new tab opens with.
fn kept_evening() -> List<Text> {
  tab = open_slow_game()
  shown = tab.texts(css("h2")) + portraits(tab)
  tab.close()
  shown
}

test "with no other tab, a refused evening is stored when it's seen again" {
  set_time_limit(10m)
  tab = with_refused_evening()
  visit_glacier_two_and_return(tab)
  expect tab.texts(css("h2")) == ["The second day ends"]
  expect kept_evening() == ["The second day ends", "Day 1: 89%", "Day 2: 89%"]
}

test "seeing a refused evening again doesn't replace another tab's win, but playing on does" {
  set_time_limit(10m)
  first = with_refused_evening()
  second = open_slow_game()
  wake_him(second, 300)
  second.close()
  for _ in 0..2 {
    visit_glacier_two_and_return(first)
    expect first.texts(css("h2")) == ["The second day ends"]
    expect kept_evening() == ["Búri is free!", "Day 1: 89%", "Day 2: 90%"]
  }

  first.click("Begin day 3")
  let_day_pass(first)
  expect kept_evening() == ["Búri sleeps on"] + portraits(first) and portraits(first).size == 3
  third = open_slow_game()
  open_map(third)
  expect third.texts(css(".times"))[0] == "Par 60 s · Best 45.0 s"
}

test "of two refused evenings the first to be seen again is kept, and the other's win still counts" {
  set_time_limit(10m)
  remember([Snapshot(1, nearly_free())])
  (first, second) = (open_slow_game(), open_slow_game())
  unlock(first, 2)
  for tab in [first, second] { tab.set_storage_full(true) }
  first.click("Begin day 2")
  let_day_pass(first)
  wake_him(second, 300)
  for tab in [first, second] { tab.set_storage_full(false) }
  for tab in [first, second] { visit_glacier_two_and_return(tab) }
  expect second.texts(css("h2")) == ["Búri is free!"]

  third = open_slow_game()
  expect third.texts(css("h2")) == ["The second day ends"]
  open_map(third)
  expect third.texts(css(".times"))[0] == "Par 60 s · Best 45.0 s"
}

type Step = look_again | look_again_when_full | other_reaches | other_drops

test "whatever another tab does after a refusal, looking at an evening again never undoes it" {
  set_time_limit(10m)
  var rng = random.new(u64(each(1..=6)))
  day_one = Snapshot(1, nearly_free())
  remember([day_one])
  tab = open_slow_game()
  tab.set_storage_full(true)
  wake_him(tab, 150)
  own = tab.texts(css("dialog"))

  // What the other tab has left in the storage, once it has done anything.
  var left: List<Text?> = [], has_had_room = false
  for turn, step in List.filled_by(4, _ => Step.all[rng.below(4)]) + [Step.look_again] {
    tab.set_storage_full(step == :look_again_when_full)
    if step is :other_reaches | :other_drops {
      later = json.encode(Snapshot { ..day_one, freezes: turn + 1 })
      left.push(if step == :other_reaches { later } else { none })
      tab.store(:local, "game", left[left.size - 1], is_heard: rng.chance(0.5))
      continue
    }

    visit_glacier_two_and_return(tab)
    kept = tab.stored(:local, "game")
    if left.last() is some(latest) {
      expect kept == latest
    } else {
      has_had_room = has_had_room or step == :look_again
      expect (kept != json.encode(day_one)) == has_had_room and tab.texts(css("dialog")) == own
    }
  }
}

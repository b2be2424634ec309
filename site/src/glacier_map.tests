import json
import random
import test_tabs { BrowserTab, css, wait }
import ./earlier_visit { remember, unlock, show_evening }
import ./helpers {
  begin_day, hold_at, let_day_pass, open_slow_game, portraits, saved_picture, tally, wake_him,
}
import ./rules/old_page
import ./rules/player { Player, champion, loser, nearly_free, played, woken_after }
import ./rules/snapshot { Snapshot }

with test_tabs

fn open_map(tab: BrowserTab) {
  if tab.count(css("dialog")) == 0 { tab.press("p") }
  tab.click("Map")
  wait(250ms)
}

fn place(number: Int) -> Text { css(".map li:nth-child({number}) button") }

fn states(tab: BrowserTab) -> List<Text> {
  tab.texts(css(".place")).map(
    text => ["Locked", "Game waiting", "Portraits kept"].first_where(it => text.ends_with(it))
      else ""
  )
}

test "a new browser's map has glacier 1 open and eight locked, each with its own picture" {
  set_time_limit(5m)
  tab = open_slow_game()
  tab.resize(1280, 900)
  open_map(tab)
  expect tab.texts(css(".place"))[..2]
    == ["1. First Rime Par 60 s", "2. The Salt Stair Par 65 s Locked"]
  expect states(tab)[1..] == List.filled(8, "Locked") and tab.is_visible("0 of 27 stars")
  var colors = Set<(Int, Int, Int)>()
  for number in 1..=9 {
    expect tab.is_disabled(place(number)) == (number > 1)
    color = tab.color_at(css(".map li:nth-child({number}) canvas"), 235.0, 110.0)
    colors.add((color.r, color.g, color.b))
  }

  expect colors.size == 9
}

test "the map works by keyboard, and Escape or the present glacier goes back to a still game" {
  set_time_limit(5m)
  tab = open_slow_game()
  tab.key_down("down")
  wait(2s)
  tab.press("p")
  tab.key_up("down")
  paused = tab.texts(css("main > header, dialog"))
  for _ in 0..2 { tab.press("tab") }
  for key in ["escape", "enter"] {
    expect tab.is_focused("Map")
    tab.press("enter")
    wait(3s)
    expect tab.is_focused(place(1))
    tab.press(key)
    wait(1s)
    expect tab.texts(css("main > header, dialog")) == paused
  }
}

test "leaving in the middle of a day asks, and loses only that day" {
  set_time_limit(10m)
  remember([Snapshot(2, played(2, Player {}, 1))])
  tab = open_slow_game()
  second_evening = tab.texts(css("dialog"))
  painted = tab.color_at(css(".portraits canvas"), 54.0, 110.0)
  begin_day(tab, 2)
  hold_at(tab, 400.0, 200.0)
  wait(10s)
  tab.pointer_up()
  open_map(tab)
  shown = tab.texts(css("main > header, dialog"))
  tab.click(place(1))
  wait(1s)
  tab.click("Stay here")
  expect tab.texts(css("main > header, dialog")) == shown and tally(tab, "header")[0] == "50.0 s"

  tab.click(place(1))
  tab.click("Leave")
  expect tab.has_text(css(".welcome"), "Glacier 1:") and tab.count(css("dialog")) == 0
  let_day_pass(tab)
  tab.reload()
  expect tab.has_text(css("dialog"), "Glacier 1:") and portraits(tab) == ["Day 1: 0%"]

  open_map(tab)
  expect states(tab)[..3] == ["Game waiting", "Game waiting", "Locked"]
  tab.click(place(2))
  expect tab.texts(css("dialog")) == second_evening and tab.is_focused("Begin day 2")
  expect tab.color_at(css(".portraits canvas"), 54.0, 110.0) == painted

  // A day begins with its first lick, so nothing asks at dawn either.
  tab.click("Begin day 2")
  open_map(tab)
  tab.click(place(1))
  expect portraits(tab) == ["Day 1: 0%"] and tab.is_focused("Begin day 2")
}

test "a game that's over has its portraits kept, and choosing it shows its last evening" {
  set_time_limit(5m)
  win = played(2, champion(2), 3)
  loss = played(3, loser(), 3)
  remember([Snapshot(3, loss), Snapshot(2, win), Snapshot(1, played(1, Player {}, 1))])
  tab = open_slow_game()
  for (number, saga, headline) in [(2, win, "Búri is free!"), (3, loss, "Búri sleeps on")] {
    open_map(tab)
    expect states(tab)[..4] == ["Game waiting", "Portraits kept", "Portraits kept", "Locked"]
    tab.click(place(number))
    expect tab.has_text(css("dialog"), "Glacier {number}:") and tab.texts(css("h2")) == [headline]
    expect portraits(tab) == saga.portraits.map(it => "Day {it.day}: {it.percent}%")
  }

  // A win is over even though it has days to spare.
  expect win.day < 3 and loss.day == 3
}

test "leaving at dusk asks too, since the evening isn't kept yet" {
  set_time_limit(5m)
  remember([Snapshot(2, played(2, Player {}, 1)), Snapshot(1, nearly_free())])
  tab = open_slow_game()
  begin_day(tab, 2)
  hold_at(tab, 700.0, 550.0)
  wait(3s)
  tab.pointer_up()
  expect tab.is_visible("He wakes!")
  open_map(tab)
  tab.click(place(2))
  expect tab.is_visible("Leave in the middle of the day?")
}

test "nine games of three days fit in the browser together, and each opens after a reload" {
  set_time_limit(10m)
  games = List.filled_by(9, i => {
    Snapshot(i + 1, played(i + 1, Player { ..champion(i + 1), drains: [], heeds_blue: false }, 3))
  })

  remember(games)
  tab = open_slow_game()
  for kept in games {
    open_map(tab)
    expect states(tab) == List.filled(9, "Portraits kept")
    tab.click(place(kept.glacier_number))
    tab.reload()
    expect tab.has_text(css("dialog"), "Glacier {kept.glacier_number}:")
    expect portraits(tab) == List.filled_by(3, i => "Day {i + 1}: {kept.portraits[i].percent}%")
  }

  // A browser has room for 5 MB, and may take two bytes for a character.
  expect tab.stored_keys(:local).sum(key => tab.stored(:local, key)?.size else 0) < 1_250_000

  tab.store(:local, "game/4", json.encode(Snapshot { ..games[3], ticks: 5 }))
  open_map(tab)
  expect states(tab)[2..5] == ["Portraits kept", "", "Portraits kept"]
}

test "two tabs' wins make one record, and starting over in one doesn't drop the other's evening" {
  set_time_limit(10m)
  (first, second) = (open_slow_game(), open_slow_game())
  day_one = Snapshot(1, nearly_free())
  show_evening(first, Snapshot { ..day_one, freezes: 1 })
  wake_him(first, 10 * 60)
  expect tally(first, "dialog") == ["50.0 s", "1"]

  kept = first.stored(:local, "game")
  second.press("p")
  second.click("Start over")
  expect second.count(css("dialog")) == 0 and second.stored(:local, "game") == kept

  // The second tab gets its first day by way of the map, so that it's never reloaded.
  remember([day_one])
  visit_glacier_two_and_return(second)
  wake_him(second, 30 * 60)
  expect tally(second, "dialog") == ["70.0 s", "0"] and tally(first, "dialog") == ["50.0 s", "1"]
  third = open_slow_game()
  open_map(third)
  expect third.texts(css(".times"))[0] == "Par 60 s · Best 50.0 s"
  expect third.count(css(".map .star.lit")) == 3
}

test "the old page's glacier 40 opens at the first dawn of the ninth, silent and with no stars" {
  set_time_limit(5m)
  tab = open_slow_game()

  // Even a game whose ice would pass for the new glacier's starts afresh.
  for (furthest, number) in [(4, 4), (40, 9)] {
    tab.store(:local, "preferences", json.fill(`{"glacier":?,"has_sound":false}`, furthest))
    tab.store(:local, "game", old_page.kept_game(furthest, played(number, Player {}, 1)))
    tab.reload()
    expect tab.has_text(css(".welcome"), "Glacier {number}:") and tab.count(css("dialog")) == 0
    expect tab.attribute("Sound", "aria-pressed") == "false"
    open_map(tab)
    expect states(tab) == List<Text>.filled(number, "") + List<Text>.filled(9 - number, "Locked")
    expect tab.is_visible("0 of 27 stars")
  }

  // After its last glacier, a tab of the old page goes round to the first.
  tab.store(:local, "preferences", `{"glacier":1}`)
  tab.reload()
  open_map(tab)
  expect states(tab) == List.filled(9, "")
}

test "the map fits a phone either way up, and its places are large enough for a finger" {
  set_time_limit(5m)
  tab = open_slow_game()
  tab.store(:local, "journey/record/9", `{"tenths":1185,"never_froze":true,"met_par":false}`)
  open_map(tab)
  for (width, height) in [(320, 480), (390, 800), (568, 320), (844, 390)] {
    tab.resize(width, height)
    expect not tab.overflows_horizontally(css("html, dialog, .place"))
    for box in tab.bounding_boxes(css(".place")) {
      expect box.height >= 44.0 and box.x >= 0.0 and box.x + box.width <= F64(width)
    }
  }
}

test "winning the ninth shows an ending, from which the map and the saved picture still work" {
  set_time_limit(5m)
  remember([Snapshot(9, played(9, Player {}, 3))])
  tab = open_slow_game()
  expect tab.count(css(".ending")) == 0 and not tab.is_visible("Next glacier")

  two_stars = `{"tenths":1190,"never_froze":true,"met_par":false}`
  for number in 1..=8 { tab.store(:local, "journey/record/{number}", two_stars) }
  remember([Snapshot(9, played(9, champion(9), 3))])
  tab.reload()
  expect tab.texts(css(".ending b")) == ["19 of 27 stars"] and tab.is_focused("Map")
  expect tab.texts(css("dialog button")) == ["Map", "Try this one again", "Save the portraits"]
  expect saved_picture(tab)[1..4] == "PNG".bytes
  open_map(tab)
  tab.click(place(8))
  expect tab.has_text(css(".welcome"), "Glacier 8:")
}

test "an evening that the browser couldn't store is still there after a visit to another glacier" {
  set_time_limit(5m)
  remember([Snapshot(2, played(2, Player {}, 1)), Snapshot(1, nearly_free())])
  tab = open_slow_game()
  tab.set_storage_full(true)
  wake_him(tab, 300)
  shown = tab.texts(css("dialog"))
  visit_glacier_two_and_return(tab)
  expect tab.texts(css("dialog")) == shown and portraits(tab).size == 2
  tab.click("Try this one again")
  open_map(tab)
  expect states(tab)[..2] == ["", "Game waiting"] and tab.is_visible("3 of 27 stars")
}

fn visit_glacier_two_and_return(tab: BrowserTab) {
  for number in [2, 1] {
    open_map(tab)
    tab.click(place(number))
  }
}

// A tab on a second evening that the browser refused, though it has room again now.
fn with_refused_evening() -> BrowserTab {
  remember([Snapshot(1, nearly_free())])
  tab = open_slow_game()
  unlock(tab, 2)
  tab.set_storage_full(true)
  tab.click("Begin day 2")
  let_day_pass(tab)
  tab.set_storage_full(false)
  tab
}

// The headline and the portraits that a new tab opens with.
fn kept_evening() -> List<Text> {
  tab = open_slow_game()
  shown = tab.texts(css("h2")) + portraits(tab)
  tab.close()
  shown
}

test "seeing a refused evening again doesn't replace another tab's win, but playing on does" {
  set_time_limit(10m)
  first = with_refused_evening()
  second = open_slow_game()
  wake_him(second, 300)
  second.close()
  for _ in 0..2 {
    visit_glacier_two_and_return(first)
    expect first.texts(css("h2")) == ["The second day ends"]
    expect kept_evening() == ["Búri is free!", "Day 1: 89%", "Day 2: 90%"]
  }

  first.click("Begin day 3")
  let_day_pass(first)
  expect kept_evening() == ["Búri sleeps on"] + portraits(first) and portraits(first).size == 3
  third = open_slow_game()
  open_map(third)
  expect third.texts(css(".times"))[0] == "Par 60 s · Best 45.0 s"
}

test "with no other tab, a refused evening is stored when it's seen again" {
  set_time_limit(10m)
  tab = with_refused_evening()
  visit_glacier_two_and_return(tab)
  expect tab.texts(css("h2")) == ["The second day ends"]
  expect kept_evening() == ["The second day ends", "Day 1: 89%", "Day 2: 89%"]
}

test "a win that another tab has dropped is gone once this tab leaves it" {
  set_time_limit(5m)
  remember([Snapshot(1, woken_after(3300))])
  (first, second) = (open_slow_game(), open_slow_game())
  second.click("Try this one again")
  expect first.texts(css("h2")) == ["Búri is free!"]
  visit_glacier_two_and_return(first)
  expect first.has_text(css(".welcome"), "Glacier 1:") and first.count(css("dialog")) == 0
  expect tally(first, "header") == ["0.0 s", "0"]
}

test "of two refused evenings the first to be seen again is kept, and the other's win still counts" {
  set_time_limit(10m)
  remember([Snapshot(1, nearly_free())])
  (first, second) = (open_slow_game(), open_slow_game())
  unlock(first, 2)
  for tab in [first, second] { tab.set_storage_full(true) }
  first.click("Begin day 2")
  let_day_pass(first)
  wake_him(second, 300)
  for tab in [first, second] { tab.set_storage_full(false) }
  for tab in [first, second] { visit_glacier_two_and_return(tab) }
  expect second.texts(css("h2")) == ["Búri is free!"]

  third = open_slow_game()
  expect third.texts(css("h2")) == ["The second day ends"]
  open_map(third)
  expect third.texts(css(".times"))[0] == "Par 60 s · Best 45.0 s"
}

type Step = look_again | look_again_when_full | other_reaches | other_drops

test "whatever another tab does after a refusal, looking at an evening again never undoes it" {
  set_time_limit(10m)
  var rng = random.new(u64(each(1..=6)))
  day_one = Snapshot(1, nearly_free())
  remember([day_one])
  tab = open_slow_game()
  tab.set_storage_full(true)
  wake_him(tab, 150)
  own = tab.texts(css("dialog"))

  // What the other tab has left in the storage, once it has done anything.
  var left: List<Text?> = [], has_had_room = false
  for turn, step in List.filled_by(4, _ => Step.all[rng.below(4)]) + [Step.look_again] {
    tab.set_storage_full(step == :look_again_when_full)
    if step is :other_reaches | :other_drops {
      later = json.encode(Snapshot { ..day_one, freezes: turn + 1 })
      left.push(if step == :other_reaches { later } else { none })
      tab.store(:local, "game", left[left.size - 1], is_heard: rng.chance(0.5))
      continue
    }

    visit_glacier_two_and_return(tab)
    kept = tab.stored(:local, "game")
    if left.last() is some(latest) {
      expect kept == latest
    } else {
      has_had_room = has_had_room or step == :look_again
      expect (kept != json.encode(day_one)) == has_had_room and tab.texts(css("dialog")) == own
    }
  }
}

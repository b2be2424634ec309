import json
import test_tabs { css, wait }
import ./earlier_visit { evening_of, remember, winning_evening }
import ./helpers {
  begin_day, hold_at, let_day_pass, map_place, map_states, open_map, open_slow_game, portraits,
  saved_picture, tally,
}
import ./rules/player { Player, champion, loser, nearly_free, played }
import ./rules/snapshot { Snapshot }

with test_tabs

test "a new browser's map has glacier 1 open and eight locked, each with its own picture" {
  set_time_limit(5m)
  tab = open_slow_game()
  tab.resize(1280, 900)
  open_map(tab)
  expect tab.texts(css(".place"))[..2]
    == ["1. First Rime Par 60 s", "2. The Salt Stair Par 65 s Locked"]
  expect map_states(tab)[1..] == List.filled(8, "Locked") and tab.is_visible("0 of 27 stars")
  var colors = Set<(Int, Int, Int)>()
  for number in 1..=9 {
    expect tab.is_disabled(map_place(number)) == (number > 1)
    color = tab.color_at(css(".map li:nth-child({number}) canvas"), 235.0, 110.0)
    colors.add((color.r, color.g, color.b))
  }

  expect colors.size == 9
}

test "the map works by keyboard, and Escape or the present glacier goes back to a still game" {
  set_time_limit(5m)
  tab = open_slow_game()
  tab.key_down("down")
  wait(2s)
  tab.press("p")
  tab.key_up("down")
  paused = tab.texts(css("main > header, dialog"))
  for _ in 0..2 { tab.press("tab") }
  for key in ["escape", "enter"] {
    expect tab.is_focused("Map")
    tab.press("enter")
    wait(3s)
    expect tab.is_focused(map_place(1))
    tab.press(key)
    wait(1s)
    expect tab.texts(css("main > header, dialog")) == paused
  }
}

test "leaving in the middle of a day asks, and loses only that day" {
  set_time_limit(10m)
  remember([evening_of(2, 1)])
  tab = open_slow_game()
  second_evening = tab.texts(css("dialog"))
  painted = tab.color_at(css(".portraits canvas"), 54.0, 110.0)
  begin_day(tab, 2)
  hold_at(tab, 400.0, 200.0)
  wait(10s)
  tab.pointer_up()
  open_map(tab)
  shown = tab.texts(css("main > header, dialog"))
  tab.click(map_place(1))
  wait(1s)
  tab.click("Stay here")
  expect tab.texts(css("main > header, dialog")) == shown and tally(tab, "header")[0] == "50.0 s"

  tab.click(map_place(1))
  tab.click("Leave")
  expect tab.has_text(css(".welcome"), "Glacier 1:") and tab.count(css("dialog")) == 0
  let_day_pass(tab)
  tab.reload()
  expect tab.has_text(css("dialog"), "Glacier 1:") and portraits(tab) == ["Day 1: 0%"]

  open_map(tab)
  expect map_states(tab)[..3] == ["Game waiting", "Game waiting", "Locked"]
  tab.click(map_place(2))
  expect tab.texts(css("dialog")) == second_evening and tab.is_focused("Begin day 2")
  expect tab.color_at(css(".portraits canvas"), 54.0, 110.0) == painted

  // A day begins with its first lick, so nothing asks at dawn either.
  tab.click("Begin day 2")
  open_map(tab)
  tab.click(map_place(1))
  expect portraits(tab) == ["Day 1: 0%"] and tab.is_focused("Begin day 2")
}

test "a game that's over has its portraits kept, and choosing it shows its last evening" {
  set_time_limit(5m)
  win = played(2, champion(2), 3)
  loss = played(3, loser(), 3)
  remember([Snapshot(3, loss), Snapshot(2, win), evening_of(1, 1)])
  tab = open_slow_game()
  for (number, saga, headline) in [(2, win, "Búri is free!"), (3, loss, "Búri sleeps on")] {
    open_map(tab)
    expect map_states(tab)[..4] == ["Game waiting", "Portraits kept", "Portraits kept", "Locked"]
    tab.click(map_place(number))
    expect tab.has_text(css("dialog"), "Glacier {number}:") and tab.texts(css("h2")) == [headline]
    expect portraits(tab) == saga.portraits.map(it => "Day {it.day}: {it.percent}%")
  }

  // A win is over even though it has days to spare.
  expect win.day < 3 and loss.day == 3
}

test "leaving at dusk asks too, since the evening isn't kept yet" {
  set_time_limit(5m)
  remember([evening_of(2, 1), Snapshot(1, nearly_free())])
  tab = open_slow_game()
  begin_day(tab, 2)
  hold_at(tab, 700.0, 550.0)
  wait(3s)
  tab.pointer_up()
  expect tab.is_visible("He wakes!")
  open_map(tab)
  tab.click(map_place(2))
  expect tab.is_visible("Leave in the middle of the day?")
}

test "nine games of three days fit in the browser together, and each opens after a reload" {
  set_time_limit(10m)
  games = List.filled_by(9, i => {
    Snapshot(i + 1, played(i + 1, Player { ..champion(i + 1), drains: [], heeds_blue: false }, 3))
  })

  remember(games)
  tab = open_slow_game()
  for kept in games {
    open_map(tab)
    expect map_states(tab) == List.filled(9, "Portraits kept")
    tab.click(map_place(kept.glacier_number))
    tab.reload()
    expect tab.has_text(css("dialog"), "Glacier {kept.glacier_number}:")
    expect portraits(tab) == List.filled_by(3, i => "Day {i + 1}: {kept.portraits[i].percent}%")
  }

  // A browser has room for 5 MB, and may take two bytes for a character.
  expect tab.stored_keys(:local).sum(key => tab.stored(:local, key)?.size else 0) < 1_250_000

  tab.store(:local, "game/4", json.encode(Snapshot { ..games[3], ticks: 5 }))
  open_map(tab)
  expect map_states(tab)[2..5] == ["Portraits kept", "", "Portraits kept"]
}

test "the map fits a phone either way up, and its places are large enough for a finger" {
  set_time_limit(5m)
  tab = open_slow_game()
  tab.store(:local, "journey/record/9", `{"tenths":1185,"never_froze":true,"met_par":false}`)
  open_map(tab)
  for (width, height) in [(320, 480), (390, 800), (568, 320), (844, 390)] {
    tab.resize(width, height)
    expect not tab.overflows_horizontally(css("html, dialog, .place"))
    for box in tab.bounding_boxes(css(".place")) {
      expect box.height >= 44.0 and box.x >= 0.0 and box.x + box.width <= F64(width)
    }
  }
}

test "winning the ninth shows an ending, from which the map and the saved picture still work" {
  set_time_limit(5m)
  remember([evening_of(9, 3)])
  tab = open_slow_game()
  expect tab.count(css(".ending")) == 0 and not tab.is_visible("Next glacier")

  two_stars = `{"tenths":1190,"never_froze":true,"met_par":false}`
  for number in 1..=8 { tab.store(:local, "journey/record/{number}", two_stars) }
  remember([winning_evening(9)])
  tab.reload()
  expect tab.texts(css(".ending b")) == ["19 of 27 stars"] and tab.is_focused("Map")
  expect tab.texts(css("dialog button")) == ["Map", "Try this one again", "Save the portraits"]
  expect saved_picture(tab)[1..4] == "PNG".bytes
  open_map(tab)
  tab.click(map_place(8))
  expect tab.has_text(css(".welcome"), "Glacier 8:")
}

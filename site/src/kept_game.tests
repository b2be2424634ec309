import test_tabs { css, wait }
import ./earlier_visit { evening_of, remember, winning_evening }
import ./helpers {
  agree_to_start_over, begin_day, hold_at, is_evening_of, is_untouched, let_day_pass, lick_for,
  open_slow_game, portraits, saved_picture, tally,
}
import ./rules/terrain { Terrain }
import ./twin { Twin }

with test_tabs

// It's still licking at sunset, so there's water to run and freeze in the night.
fn lick_until_evening(edit twin: Twin, x: F64, y: F64) {
  twin.hold_at(500.0, 200.0)
  twin.play_frames(1)
  twin.let_go()
  twin.play_frames(140)
  twin.hold_at(x, y)
  twin.play_frames(20)
  twin.let_go()
  twin.play_frames(10)
}

test "a reload goes back to the latest evening, and the game goes on as if there had been none" {
  set_time_limit(10m)
  var twin = Twin.in_small_window()
  tab = copy twin.tab
  lick_for(tab, 10s)
  expect not is_untouched(tab, 1)
  tab.reload()
  expect is_untouched(tab, 1)

  for day in 1..=2 {
    wait(1s)
    lick_until_evening(edit twin, 220.0 + 70.0 * F64(day), 480.0)
    expect tab.stored(:local, "game") == json.encode(Snapshot(1, twin.saga))
    shown = tab.screen()
    tab.reload()
    expect tab.screen() == shown and portraits(tab).size == day

    tab.click("Begin day {day + 1}")
    lick_for(tab, 10s)
    tab.reload()
    expect tab.screen() == shown

    tab.click("Begin day {day + 1}")
    twin.saga.sleep()
    expect tab.texts(css(".daylight dd, .warmth dd")) == ["40 s", "38 °C"]
  }
}

test "the last evening is kept too, and its portraits make the same picture" {
  set_time_limit(10m)
  tab = open_slow_game()
  lick_for(tab, 4s)
  for day in 1..=3 {
    if day > 1 { tab.click("Begin day {day}") }
    let_day_pass(tab)
  }

  (shown, picture) = (tab.screen(), saved_picture(tab))
  tab.reload()
  expect tab.screen() == shown and portraits(tab).size == 3
  expect saved_picture(tab) == picture

  tab.click("Try this one again")
  tab.reload()
  expect is_untouched(tab, 1) and tab.stored(:local, "game") is none
}

test "the page opens on the glacier last entered, which a win doesn't change" {
  set_time_limit(10m)
  remember([winning_evening(1)])
  tab = open_slow_game()

  // The page stores no entry for a player who has never left the first glacier.
  tab.store(:local, "entered", none)
  tab.reload()
  expect is_evening_of(tab, 1) and tab.is_focused("Next glacier")
  tab.click("Next glacier")
  expect is_untouched(tab, 2)
  tab.reload()
  expect is_untouched(tab, 2) and tab.stored(:local, "game") is none

  // A locked one can't have been entered.
  tab.store(:local, "entered", "3")
  tab.reload()
  expect is_untouched(tab, 1)
}

test "a kept game that's damaged, missing or another glacier's leaves a fresh one, still silent" {
  set_time_limit(10m)
  whole = evening_of(3, 1)
  var wetter = copy whole, flattering = copy whole
  wetter.cells[60 * 120 + 100] = snapshot.pack((12, 1, false))
  flattering.portraits[0].percent += 1
  text = json.encode(whole)
  remember([whole])
  tab = open_slow_game()
  expect portraits(tab) == ["Day 1: {whole.portraits[0].percent}%"]
  tab.click("Begin day 2")
  tab.click("Sound")

  unfit: List<Text?> = [
    text[..text.size - 9],
    json.encode(wetter),
    json.encode(flattering),
    none,
    "",
    "null",
    text.replace(",12,12,", ",25,-1,"),
    json.encode(evening_of(2, 1)),
  ]
  for game in unfit {
    tab.store(:local, "game/3", game)
    tab.reload()
    expect is_untouched(tab, 3) and tab.attribute("Sound", "aria-pressed") == "false"
  }
}

test "starting over on day 2 drops the kept game only if the player agrees" {
  set_time_limit(10m)
  kept = evening_of(1, 1)
  remember([kept])
  tab = open_slow_game()
  tab.click("Begin day 2")
  tab.press("p")
  paused = tab.screen()
  tab.click("Start over")
  tab.click("Keep this game")
  expect tab.screen() == paused and tab.stored(:local, "game") == json.encode(kept)

  tab.click("Start over")
  agree_to_start_over(tab)
  tab.reload()
  expect is_untouched(tab, 1)
}

test "an evening keeps its time and its freezes, which don't count after sunset" {
  set_time_limit(10m)
  var twin = Twin.in_small_window()
  tab = copy twin.tab
  pocket = Terrain(1).cold_pockets[0].middle
  twin.hold_at(pocket.x, pocket.y)
  while twin.saga.world.flesh.temperatures.count(it => it == 0) < 2 { twin.play_frames(1) }
  twin.let_go()
  twin.play_frames(twin.saga.daylight_ticks_left() / 15 - 22)
  twin.hold_at(560.0, 340.0)
  twin.play_frames(25)
  twin.let_go()
  expect twin.saga.phase is :dusk(_) and twin.saga.world.flesh.is_stuck()
  twin.play_frames(8)
  expect tally(tab, "dialog") == ["40.0 s", "1"]

  begin_day(tab, 2)
  hold_at(tab, pocket.x, pocket.y)
  wait(8s)
  tab.pointer_up()
  expect tally(tab, "header") == ["48.0 s", "2"]
  tab.reload()
  expect portraits(tab).size == 1 and tally(tab, "dialog") == ["40.0 s", "1"]
}

import test_tabs { BrowserTab, css, wait }
import ./earlier_visit { remember }
import ./helpers {
  agree_to_start_over, begin_day, hold_at, let_day_pass, open_slow_game, portraits, saved_picture,
  tally,
}
import ./rules/player { Player, champion, played }
import ./rules/terrain { Terrain }
import ./twin { Twin }

with test_tabs

fn evening(number: GlacierNumber, day: Int) -> Snapshot {
  Snapshot(number, played(number, Player {}, day))
}

fn win(number: GlacierNumber) -> Snapshot { Snapshot(number, played(number, champion(number), 3)) }

fn is_evening_of(tab: BrowserTab, number: GlacierNumber) -> Bool {
  tab.has_text(css("dialog.evening"), "Glacier {number}:")
}

fn is_untouched(tab: BrowserTab, number: GlacierNumber) -> Bool {
  total = Terrain(number).world().glacier.units().with_commas()
  tab.count(css("dialog")) == 0
    and tab.texts(css(".daylight")) == ["The first day 40 s"]
    and tab.texts(css(".water-count")) == ["{total} ice + 0 water = {total} units"]
}

fn lick_for(tab: BrowserTab, time: Duration) {
  hold_at(tab, 290.0, 480.0)
  wait(time)
  tab.pointer_up()
}

// It's still licking at sunset, so there's water to run and freeze in the night.
fn lick_until_evening(edit twin: Twin, x: F64, y: F64) {
  twin.hold_at(500.0, 200.0)
  twin.play_frames(1)
  twin.let_go()
  twin.play_frames(140)
  twin.hold_at(x, y)
  twin.play_frames(20)
  twin.let_go()
  twin.play_frames(10)
}

test "a reload goes back to the latest evening, and the game goes on as if there had been none" {
  set_time_limit(10m)
  var twin = Twin.in_small_window()
  tab = copy twin.tab
  lick_for(tab, 10s)
  expect not is_untouched(tab, 1)
  tab.reload()
  expect is_untouched(tab, 1)

  for day in 1..=2 {
    wait(1s)
    lick_until_evening(edit twin, 220.0 + 70.0 * F64(day), 480.0)
    expect tab.stored(:local, "game") == json.encode(Snapshot(1, twin.saga))
    shown = tab.screen()
    tab.reload()
    expect tab.screen() == shown and portraits(tab).size == day

    tab.click("Begin day {day + 1}")
    lick_for(tab, 10s)
    tab.reload()
    expect tab.screen() == shown

    tab.click("Begin day {day + 1}")
    twin.saga.sleep()
    expect tab.texts(css(".daylight dd, .warmth dd")) == ["40 s", "38 °C"]
  }
}

test "the last evening is kept too, and its portraits make the same picture" {
  set_time_limit(10m)
  tab = open_slow_game()
  lick_for(tab, 4s)
  for day in 1..=3 {
    if day > 1 { tab.click("Begin day {day}") }
    let_day_pass(tab)
  }

  (shown, picture) = (tab.screen(), saved_picture(tab))
  tab.reload()
  expect tab.screen() == shown and portraits(tab).size == 3
  expect saved_picture(tab) == picture

  tab.click("Try this one again")
  tab.reload()
  expect is_untouched(tab, 1) and tab.stored(:local, "game") is none
}

test "the page opens on the glacier last entered, which a win doesn't change" {
  set_time_limit(10m)
  remember([win(1)])
  tab = open_slow_game()

  // The page stores no entry for a player who has never left the first glacier.
  tab.store(:local, "entered", none)
  tab.reload()
  expect is_evening_of(tab, 1) and tab.is_focused("Next glacier")
  tab.click("Next glacier")
  expect is_untouched(tab, 2)
  tab.reload()
  expect is_untouched(tab, 2) and tab.stored(:local, "game") is none

  // A locked one can't have been entered.
  tab.store(:local, "entered", "3")
  tab.reload()
  expect is_untouched(tab, 1)
}

test "a kept game that's damaged, missing or another glacier's leaves a fresh one, still silent" {
  set_time_limit(10m)
  whole = evening(3, 1)
  var wetter = copy whole, flattering = copy whole
  wetter.cells[60 * 120 + 100] = snapshot.pack((12, 1, false))
  flattering.portraits[0].percent += 1
  text = json.encode(whole)
  remember([whole])
  tab = open_slow_game()
  expect portraits(tab) == ["Day 1: {whole.portraits[0].percent}%"]
  tab.click("Begin day 2")
  tab.click("Sound")

  unfit: List<Text?> = [
    text[..text.size - 9],
    json.encode(wetter),
    json.encode(flattering),
    none,
    "",
    "null",
    text.replace(",12,12,", ",25,-1,"),
    json.encode(evening(2, 1)),
  ]
  for game in unfit {
    tab.store(:local, "game/3", game)
    tab.reload()
    expect is_untouched(tab, 3) and tab.attribute("Sound", "aria-pressed") == "false"
  }
}

test "of two tabs that play at once, the later evening is kept, and neither disturbs the other" {
  set_time_limit(10m)
  (first, second) = (open_slow_game(), open_slow_game())
  lick_for(first, 4s)
  let_day_pass(second)
  expect portraits(first).size == 1 and portraits(first) != portraits(second)

  third = open_slow_game()
  expect portraits(third) == ["Day 1: 0%"] and portraits(second) == ["Day 1: 0%"]
}

test "if the browser can't store a game, play goes on, and the evening before stays kept" {
  set_time_limit(10m)
  remember([evening(1, 1)])
  tab = open_slow_game()
  tab.set_storage_full(true)
  tab.click("Begin day 2")
  let_day_pass(tab)
  begin_day(tab, 3)
  lick_for(tab, 2.5s)
  expect tab.texts(css(".daylight")) == ["The third day 38 s"]
  tab.reload()
  expect portraits(tab).size == 1
}

test "starting over on day 2 drops the kept game only if the player agrees" {
  set_time_limit(10m)
  kept = evening(1, 1)
  remember([kept])
  tab = open_slow_game()
  tab.click("Begin day 2")
  tab.press("p")
  paused = tab.screen()
  tab.click("Start over")
  tab.click("Keep this game")
  expect tab.screen() == paused and tab.stored(:local, "game") == json.encode(kept)

  tab.click("Start over")
  agree_to_start_over(tab)
  tab.reload()
  expect is_untouched(tab, 1)
}

test "trying a glacier again drops its game, even if the browser has no room" {
  set_time_limit(10m)
  remember([win(3)])
  tab = open_slow_game()
  expect tab.texts(css("h2")) == ["Búri is free!"]
  tab.set_storage_full(true)
  tab.click("Try this one again")
  tab.reload()
  expect is_untouched(tab, 3)
}

test "a glacier that was reached while the browser had no room is kept once it has" {
  set_time_limit(10m)
  remember([win(8)])
  tab = open_slow_game()
  tab.set_storage_full(true)
  tab.click("Next glacier")
  tab.set_storage_full(false)
  let_day_pass(tab)
  tab.reload()
  expect is_evening_of(tab, 9) and portraits(tab) == ["Day 1: 0%"]
}

test "a tab neither replaces nor drops another glacier's game" {
  set_time_limit(10m)
  old_tab = open_slow_game()
  remember([evening(7, 1)])
  let_day_pass(old_tab)
  expect is_evening_of(old_tab, 1)
  old_tab.click("Begin day 2")
  old_tab.press("p")
  old_tab.click("Start over")
  agree_to_start_over(old_tab)
  expect is_untouched(old_tab, 1)

  new_tab = open_slow_game()
  expect is_evening_of(new_tab, 7) and new_tab.is_visible("Begin day 2")
}

test "the next glacier opens at its kept evening, and only the game that's left is dropped" {
  set_time_limit(10m)
  remember([win(6)])
  old_tab = open_slow_game()
  remember([evening(7, 1)])
  old_tab.click("Next glacier")
  expect is_evening_of(old_tab, 7) and old_tab.is_focused("Begin day 2")
  expect old_tab.stored(:local, "game/6") is none

  new_tab = open_slow_game()
  expect is_evening_of(new_tab, 7) and new_tab.is_visible("Begin day 2")
}

test "dropping a game leaves it open in another tab" {
  set_time_limit(10m)
  remember([evening(1, 3)])
  (first, second) = (open_slow_game(), open_slow_game())
  shown = second.screen()
  first.click("Next glacier")
  wait(1s)
  expect second.screen() == shown and second.texts(css("h2")) == ["Búri is free!"]
}

test "an evening keeps its time and its freezes, which don't count after sunset" {
  set_time_limit(10m)
  var twin = Twin.in_small_window()
  tab = copy twin.tab
  pocket = Terrain(1).cold_pockets[0].middle
  twin.hold_at(pocket.x, pocket.y)
  while twin.saga.world.flesh.temperatures.count(it => it == 0) < 2 { twin.play_frames(1) }
  twin.let_go()
  twin.play_frames(twin.saga.daylight_ticks_left() / 15 - 22)
  twin.hold_at(560.0, 340.0)
  twin.play_frames(25)
  twin.let_go()
  expect twin.saga.phase is :dusk(_) and twin.saga.world.flesh.is_stuck()
  twin.play_frames(8)
  expect tally(tab, "dialog") == ["40.0 s", "1"]

  begin_day(tab, 2)
  hold_at(tab, pocket.x, pocket.y)
  wait(8s)
  tab.pointer_up()
  expect tally(tab, "header") == ["48.0 s", "2"]
  tab.reload()
  expect portraits(tab).size == 1 and tally(tab, "dialog") == ["40.0 s", "1"]
}

test "a tab doesn't drop an evening that has replaced the one that it opened" {
  set_time_limit(10m)
  remember([evening(1, 3)])
  tab = open_slow_game()
  later = evening(1, 1)
  remember([later])
  tab.click("Try this one again")
  expect is_untouched(tab, 1) and tab.stored(:local, "game") == json.encode(later)
}

import test_tabs { BrowserTab, becomes_true, css, role, wait }
import ./earlier_visit { show_evening }
import ./helpers { begin_day, color_at, hold_at, open_slow_game, portraits }
import ./rules/carving { carved, cell_at, is_among }
import ./rules/god { Part }
import ./rules/player { Player, loser, nearly_free, played, woken_after }
import ./rules/snapshot { Snapshot }
import ./rules/terrain { Terrain }
import ./twin { Twin }

with test_tabs

test "a good player frees the god, and each evening's figures are the rules' own" {
  set_time_limit(10m)
  var twin = Twin.in_small_window(), player = Player { drains: Terrain(1).hollows }
  tab = copy twin.tab
  loop {
    twin.play_until_evening(edit player)
    wait(1s)
    captions = twin.saga.portraits.map(it => "Day {it.day}: {it.percent}%")
    expect portraits(tab) == captions
    glacier = copy twin.saga.portraits[twin.saga.day - 1].glacier
    parts = Part.all.map(part => "{part.name} {god.percent_of_part(part, glacier)}%")
    expect tab.texts(css(".parts .gauge")).sorted() == parts.sorted()
    if twin.saga.is_over() { break }
    twin.saga.sleep()
    begin_day(tab, twin.saga.day)
  }

  expect tab.texts(css("h2")) == ["Búri is free!"]
  expect tab.texts(css("header .showing dd")) == ["90%"]

  // He's standing up, so his golden hair is against the sky.
  expect color_at(tab, 560.0, 150.0).r > 240
  tab.click("Try this one again")
  expect tab.texts(css(".gauge dd")) == ["40 s", "0%", "38 °C"]
}

fn verdict(tab: BrowserTab) -> List<Text> { tab.texts(css(".account > p, .missed")) }

test "an evening says what he needs while he's asleep, and what became of him once he wakes" {
  set_time_limit(5m)
  tab = open_slow_game()
  for days in 1..=2 {
    show_evening(tab, Snapshot(1, played(1, loser(), days)))
    expect verdict(tab)
      == ["He wakes when 90% of him is showing. Tonight the pools will freeze wherever they lie."]
  }

  show_evening(tab, Snapshot(1, played(1, loser(), 3)))
  expect verdict(tab) == [
    "He wakes when 90% of him is showing. Meltwater that has nowhere to go freezes over him again, so drain it early.",
  ]

  show_evening(tab, Snapshot { ..Snapshot(1, woken_after(3300)), freezes: 1 })
  expect verdict(tab) == [
    "He opens his eyes, and steps out of the ice a little damp. His grandson will be Odin.",
    "Missed: the tongue froze fast once",
  ]
}

// A page test can't see an opacity, so test/real_browser.py checks how this class looks.
fn is_outshone(tab: BrowserTab) -> Bool { tab.count(css(".outshone h1, .outshone .gauges")) == 2 }

test "he outshines the title and the gauges as he wakes, and they're back behind the evening" {
  set_time_limit(5m)
  tab = open_slow_game()
  show_evening(tab, Snapshot(1, nearly_free()))
  begin_day(tab, 2)
  hold_at(tab, 700.0, 550.0)
  wait(1s)
  expect not is_outshone(tab)
  expect becomes_true(5s, () => tab.is_visible("He wakes!")) and is_outshone(tab)
  tab.pointer_up()
  wait(2s)
  expect is_outshone(tab)
  expect becomes_true(5s, () => tab.is_visible("Búri is free!")) and not is_outshone(tab)
  wait(2s)
  expect tab.count(css(".outshone")) == 0 and tab.is_visible(css("h1"))
}

// The color of a place on the figure, in a day's portrait.
fn painted(tab: BrowserTab, day: Int, x: F64, y: F64) -> test_tabs.TestColor {
  painting = role(:img, "Búri after day {day}")
  scale = tab.bounding_box(painting).width / 360.0
  tab.color_at(painting, (180.0 + x) * scale, (66.0 + y) * scale)
}

test "three lazy days leave him asleep, and each portrait keeps its own day's ice" {
  set_time_limit(10m)
  tab = open_slow_game()
  tab.key_down("right")
  wait(43s)
  tab.key_up("right")
  for _ in 0..3 { tab.press("escape") }
  expect tab.texts(css("h2")) == ["The first day ends"]
  expect tab.texts(css("figure")) == ["Day 1: 0%", "Day 2", "Day 3"]

  // The key that was held at sunset doesn't start the next day.
  tab.click("Begin day 2")
  wait(2s)
  expect tab.texts(css(".daylight")) == ["The second day 40 s"]
  hold_at(tab, 290.0, 480.0)
  wait(4s)
  tab.pointer_up()
  wait(39s)
  expect painted(tab, 1, 14.0, 28.0).r < 150 and painted(tab, 2, 14.0, 28.0).r > 190
  expect painted(tab, 2, 40.0, 400.0).r < 150

  tab.click("Begin day 3")
  tab.key_down("right")
  wait(43s)
  tab.key_up("right")
  expect tab.texts(css("h2")) == ["Búri sleeps on"] and tab.is_focused("Try this one again")
  tab.resize(390, 800)
  wait(1s)
  expect not tab.overflows_horizontally(css("html, dialog"))

  tab.click("Save the portraits")
  expect becomes_true(10s, () => tab.downloads().map(file => file.name) == ["buri-glacier-1.png"])
  expect tab.downloads()[0].body[1..4] == "PNG".bytes

  // A loss earns nothing, and opens nothing.
  expect tab.count(css(".star")) == 0 and tab.stored(:local, "journey/record/1") is none
  expect not tab.is_visible("Next glacier")
}

test "a crumb in a kept game stays in its portrait and in the ice, until one of its cells is cleared" {
  set_time_limit(5m)

  // It hangs in front of his golden hair, which has little blue in it.
  (upper, lower) = (cell_at(35, 46), cell_at(35, 47))
  evening = carved(1, id => is_among(id, 30, 0, 40, 52) and id != upper and id != lower)
  tab = open_slow_game()
  show_evening(tab, evening)
  expect tab.texts(css("figure"))[0] == "Day 1: {evening.portraits[0].percent}%"
  expect painted(tab, 1, 19.0, 30.0).b > 170 and painted(tab, 1, -19.0, 20.0).b < 130
  tab.close()

  var twin = Twin.at_dawn_after(evening)
  expect color_at(twin.tab, 284.0, 376.0).b > 170
  twin.hold_at(450.0, 270.0)
  twin.play_frames(6)
  twin.let_go()
  twin.play_frames(3)
  expect color_at(twin.tab, 284.0, 376.0).b > 170
  expect [upper, lower].all(id => twin.saga.world.glacier.cells[id].ice == 12)

  // From here the tip reaches only the upper cell.
  twin.hold_at(284.0, 342.0)
  twin.play_frames(4)
  twin.let_go()
  twin.play_frames(4)
  expect color_at(twin.tab, 284.0, 376.0).b < 130 and color_at(twin.tab, 284.0, 381.0).b < 130
  expect [upper, lower].all(id => twin.saga.world.glacier.cells[id].ice == 0)
}

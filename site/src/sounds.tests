import test_tabs { role, wait }
import ./earlier_visit { show_evening }
import ./helpers { begin_day, hold_at, open_game, open_slow_game }
import ./rules/glacier { Cell, Glacier }
import ./rules/grid { Point }
import ./rules/player { nearly_free }
import ./rules/snapshot { Snapshot }
import ./rules/terrain { Terrain, mouth }

test "a lick into a cold pocket is heard to slurp, then shiver, and then moo" {
  var saga = Saga(Terrain(1).world()), heard = List<Cue>()
  expect cue_for(saga) is none
  while not saga.world.flesh.is_stuck() {
    saga.tick(:reach(Point.near(Terrain(1).cold_pockets[0].middle)))
    if cue_for(saga) is some(cue) and cue != :salt and not heard.has(cue) { heard.push(cue) }
  }

  expect heard == [:slurp, :shiver, :moo]
}

fn sound_of_licking(cell: Cell) -> Cue? {
  glacier = Glacier(id => if grid.center(id).y > mouth.y + 200 { cell } else { Cell {} })
  var world = World(glacier, mouth) else panic("the mouth is in the air")
  world.tick(:reach(mouth))
  licking_cue(world)
}

test "old salt chimes, and ice that has refrozen in a vein doesn't" {
  expect sound_of_licking(Cell { ice: 12, ground: :salt }) == :salt
  expect sound_of_licking(Cell { ice: 12, ground: :salt, has_refrozen: true }) == :slurp
}

test "a crumb makes no sound of its own, even if it's salt" {
  // The lick reaches the first of these three cells, and the others are salt.
  neck = Point { x: mouth.x, y: mouth.y + 280 }.cell()
  glacier = Glacier(id => {
    is_crumb = id == neck + grid.columns or id == neck + 2 * grid.columns
    if is_crumb {
      Cell { ice: 12, ground: :salt }
    } else {
      Cell { ice: if id == neck { 1 } else { 0 } }
    }
  })

  var world = World(glacier, mouth) else panic("the mouth is in the air")
  world.tick(:reach(mouth))
  expect world.puffs.size == 2 and licking_cue(world) == :slurp
  world.tick(:reach(mouth))
  expect licking_cue(world) is none
}

test "sound stays off after a reload, until M turns it on" with test_tabs {
  set_time_limit(120s)
  tab = open_game()
  tab.click("Sound")
  tab.reload()
  expect tab.attribute("Sound", "aria-pressed") == "false"
  tab.press("m")
  expect tab.attribute("Sound", "aria-pressed") == "true"
}

type FakeSpeaker {}

FakeSpeaker is Speaker {
  fn play(self, _cue: Cue) {}
}

fn heard_in(time: Duration) -> List<Cue> {
  earlier = Speaker.play.calls.size
  wait(time)
  Speaker.play.calls[earlier..].map(call => call.args.cue)
}

test "licking is heard until the sound is switched off" with test_tabs, Speaker = FakeSpeaker {} {
  set_time_limit(120s)
  tab = open_game()
  expect heard_in(1s).is_empty()
  hold_at(tab, 120.0, 600.0)
  expect heard_in(1s).has(:slurp)
  tab.press("m")
  expect heard_in(1s).is_empty()
}

test "a tab that's hidden during a lick goes quiet" with test_tabs, Speaker = FakeSpeaker {} {
  set_time_limit(120s)
  tab = open_game()
  hold_at(tab, 120.0, 600.0)
  expect heard_in(1s).has(:slurp)
  tab.hide()
  wait(200ms)
  expect heard_in(1m).size == 0
}

test "a stopped game is silent, and moos just once" with test_tabs, Speaker = FakeSpeaker {} {
  set_time_limit(120s)
  tab = open_game()
  pocket = Terrain(1).cold_pockets[0].middle
  var heard = List<Cue>()

  // It's stopped in both ways at each stage of a lick. These are words from the stage's advice.
  for advice in ["Follow the salt", "turning blue", "Frozen fast", "Free again"] {
    hold_at(tab, pocket.x, pocket.y)
    while not tab.has_text(role(:status), advice) { heard += heard_in(200ms) }

    tab.hide()
    heard += heard_in(200ms)
    expect heard_in(400ms) == []
    tab.show()

    tab.press("p")
    expect heard_in(400ms) == []
    tab.pointer_up()
    tab.press("escape")
  }

  expect heard.has(:slurp) and heard.has(:shiver) and heard.count(cue => cue == :moo) == 1
}

test "a day ends with one sunset's tune if he's asleep, and with one fanfare if he wakes"
    with test_tabs, Speaker = FakeSpeaker {} {
  set_time_limit(5m)
  tab = open_slow_game()

  // A lick in the sky leaves him at 89%, and one at his legs wakes him.
  for (x, y, time, headline, tune) in [
    (500.0, 200.0, 44s, "The second day ends", Cue.sunset),
    (700.0, 550.0, 8s, "Búri is free!", Cue.fanfare),
  ] {
    show_evening(tab, Snapshot(1, nearly_free()))
    begin_day(tab, 2)
    hold_at(tab, x, y)
    var heard = heard_in(2s)
    tab.pointer_up()
    heard += heard_in(time)
    expect tab.is_visible(headline)
    expect heard.filter(cue => cue is :sunset | :fanfare) == [tune]
  }
}

test "holding M down switches the sound once" with test_tabs {
  set_time_limit(120s)
  tab = open_game()
  tab.key_down("m")
  for _ in 0..3 {
    tab.key_repeat("m")
    expect tab.attribute("Sound", "aria-pressed") == "false"
  }
}

import test_tabs
import ./helpers { open_game }
import ./rules/grid { Point }
import ./rules/terrain { Terrain }

test "a lick into a cold pocket is heard to slurp, then shiver, and then moo" {
  var saga = Saga(Terrain(1).world()), heard = List<Cue>()
  expect cue_for(saga) is none
  while not saga.world.flesh.is_stuck() {
    saga.tick(:reach(Point.near(Terrain(1).cold_pockets[0].middle)))
    if cue_for(saga) is some(cue) and cue != :salt and not heard.has(cue) { heard.push(cue) }
  }

  expect heard == [:slurp, :shiver, :moo]
}

test "sound stays off after a reload, until M turns it on" with test_tabs {
  set_time_limit(120s)
  tab = open_game()
  tab.click("Sound")
  tab.reload()
  expect tab.attribute("Sound", "aria-pressed") == "false"
  tab.press("m")
  expect tab.attribute("Sound", "aria-pressed") == "true"
}

// How the page opens on what it stored when it had 9,999 glaciers.
import json
import test_tabs { css, open_blank_tab }
import ./helpers { map_states, open_map, open_slow_game, stars_shown, tally, wake_him }
import ./rules/old_page
import ./rules/player { Player, nearly_free, played }

with test_tabs

test "the old page's glacier 40 opens at the first dawn of the ninth, silent and with no stars" {
  set_time_limit(5m)
  tab = open_slow_game()

  // Even a game whose ice would pass for the new glacier's starts afresh.
  for (furthest, number) in [(4, 4), (40, 9)] {
    tab.store(:local, "preferences", json.fill(`{"glacier":?,"has_sound":false}`, furthest))
    tab.store(:local, "game", old_page.kept_game(furthest, played(number, Player {}, 1)))
    tab.reload()
    expect tab.has_text(css(".welcome"), "Glacier {number}:") and tab.count(css("dialog")) == 0
    expect tab.attribute("Sound", "aria-pressed") == "false"
    open_map(tab)
    expect map_states(tab)
      == List<Text>.filled(number, "") + List<Text>.filled(9 - number, "Locked")
    expect tab.is_visible("0 of 27 stars")
  }

  // After its last glacier, a tab of the old page goes round to the first.
  tab.store(:local, "preferences", `{"glacier":1}`)
  tab.reload()
  open_map(tab)
  expect map_states(tab) == List.filled(9, "")
}

test "the old page's evening on glacier 1 goes on, but can't earn the star for never freezing" {
  set_time_limit(10m)
  open_blank_tab().store(:local, "game", old_page.kept_game(1, nearly_free()))
  tab = open_slow_game()
  expect tab.is_visible("Day 1: 89%") and tally(tab, "dialog") == ["40.0 s", "unknown"]
  wake_him(tab, 15 * 60)
  for _ in 0..2 {
    expect tally(tab, "dialog") == ["55.0 s", "unknown"] and stars_shown(tab) == 2
    expect tab.texts(css(".missed")) == ["Missed: this game began before freezes were counted"]
    tab.reload()
  }
}

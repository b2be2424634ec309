import test_tabs { BrowserTab, css }
import ./earlier_visit { show_evening }
import ./helpers { open_slow_game, stars_shown, tally, wake_him }
import ./rules/player { loser, nearly_free, played, woken_after }
import ./rules/snapshot { Snapshot }

with test_tabs

fn record_in(tab: BrowserTab, number: GlacierNumber) -> Record? {
  json.try_decode<Record>(try tab.stored(:local, record_key(number)))
}

fn win(seconds: Int, freezes: Size) -> Snapshot {
  Snapshot { ..Snapshot(1, woken_after(60 * seconds)), freezes }
}

fn loss() -> Snapshot { Snapshot(1, played(1, loser(), 3)) }

test "a record gathers the stars of every win and the best time, and a loss leaves it alone" {
  set_time_limit(10m)
  tab = open_slow_game()
  show_evening(tab, win(55, 1))
  expect tally(tab, "dialog") == ["55.0 s", "1"] and stars_shown(tab) == 2
  expect record_in(tab, 1) == Record { tenths: 550, never_froze: false, met_par: true }
  show_evening(tab, win(90, 0))
  expect tally(tab, "dialog") == ["90.0 s", "0"] and stars_shown(tab) == 2

  show_evening(tab, loss())
  expect record_in(tab, 1) == Record { tenths: 550, never_froze: true, met_par: true }
  expect record_in(tab, 2) is none
  expect tab.texts(css("button.primary")) == ["Try this one again"]
  tab.click("Next glacier")
  expect tab.has_text(css(".welcome"), "Glacier 2:")
}

test "a win in a tab that hasn't heard of another's doesn't undo it" {
  set_time_limit(10m)
  tab = open_slow_game()
  show_evening(tab, Snapshot { ..Snapshot(1, nearly_free()), freezes: 1 })
  other = Record { tenths: 700, never_froze: true, met_par: false }
  tab.store(:local, record_key(1), json.encode(other), is_heard: false)
  tab.store(:local, open_key(7), "true", is_heard: false)
  wake_him(tab, 300)
  tab.click("Next glacier")
  expect record_in(tab, 1) == Record { tenths: 450, never_froze: true, met_par: true }
  expect tab.stored(:local, open_key(7)) == "true"
}

test "an unreadable record counts as none, spoils no other and locks nothing" {
  set_time_limit(10m)
  tab = open_slow_game()
  slow_win = win(90, 1)
  for damaged in ["", "null", `{"tenths":5`, `{"tenths":0,"never_froze":true,"met_par":true}`] {
    tab.store(:local, record_key(1), damaged)
    show_evening(tab, slow_win)
    expect record_in(tab, 1) == Record { tenths: 900, never_froze: false, met_par: false }
  }

  tab.store(:local, record_key(1), "?")
  show_evening(tab, loss())
  second = Record { tenths: 612, never_froze: false, met_par: true }
  expect tab.is_visible("Next glacier")
  tab.store(:local, record_key(2), json.encode(second))
  tab.click("Next glacier")
  expect record_in(tab, 1) is none and record_in(tab, 2) == second
}

test "a win that there was no room for is stored once there is" {
  set_time_limit(10m)
  tab = open_slow_game()
  show_evening(tab, Snapshot(1, nearly_free()))
  tab.set_storage_full(true)
  wake_him(tab, 300)
  expect record_in(tab, 1) is none
  tab.set_storage_full(false)
  tab.click("Try this one again")
  expect record_in(tab, 1)?.tenths == 450 and tab.stored(:local, "game") is none
}

test "an entry that there was no room for doesn't replace another tab's later one" {
  set_time_limit(10m)
  tab = open_slow_game()
  show_evening(tab, win(55, 0))
  tab.set_storage_full(true)
  tab.click("Next glacier")
  tab.set_storage_full(false)
  tab.store(:local, open_key(5), "true")
  tab.store(:local, entered_key, "5")
  tab.press("p")
  tab.click("Start over")
  expect open_slow_game().has_text(css(".welcome"), "Glacier 5:")
}

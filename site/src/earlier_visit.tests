// Sets the scene for a page test, by storing what an earlier visit would have left in the browser.
import json
import test_tabs { BrowserTab, open_blank_tab, wait }
import ./rules/designs { GlacierNumber }
import ./rules/player { Player, champion, played }
import ./rules/snapshot { Snapshot }

// The evening that a plain player reaches on that day.
pub fn evening_of(number: GlacierNumber, day: Int) -> Snapshot {
  Snapshot(number, played(number, Player {}, day))
}

pub fn winning_evening(number: GlacierNumber) -> Snapshot {
  Snapshot(number, played(number, champion(number), 3))
}

pub fn unlock(tab: BrowserTab, number: GlacierNumber) {
  tab.store(:local, "journey/open/{number}", "true")
}

// The page opens on that glacier when it's next loaded.
pub fn store_entry(tab: BrowserTab, number: GlacierNumber) {
  unlock(tab, number)
  tab.store(:local, "entered", "{number}")
}

fn store_evening(tab: BrowserTab, evening: Snapshot) {
  number = evening.glacier_number
  store_entry(tab, number)
  tab.store(:local, if number == 1 { "game" } else { "game/{number}" }, json.encode(evening))
}

// A new tab then opens at the last of them. One that's open hears of them as of another tab's.
pub fn remember(evenings: [Snapshot]) {
  tab = open_blank_tab()
  for evening in evenings { store_evening(tab, evening) }
  tab.close()
}

// Reloads an open tab at an evening.
pub fn show_evening(tab: BrowserTab, evening: Snapshot) {
  store_evening(tab, evening)
  tab.reload()
  wait(500ms)
}

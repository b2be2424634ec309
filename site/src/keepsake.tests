import test_tabs
import ./earlier_visit { show_evening, winning_evening }
import ./helpers { open_slow_game, saved_picture }
import ./rules/player { loser, played }
import ./rules/snapshot { Snapshot }

with test_tabs

// The width and the height in a PNG's header.
fn size_of(png: [u8]) -> (u32?, u32?) { (png.be32(16), png.be32(20)) }

test "the saved picture is named for its glacier, and a win's is taller by a row" {
  set_time_limit(5m)
  tab = open_slow_game()
  show_evening(tab, Snapshot(1, played(1, loser(), 3)))
  expect size_of(saved_picture(tab)) == (1240, 1000)

  show_evening(tab, winning_evening(9))
  expect size_of(saved_picture(tab)) == (1240, 1080)
  expect tab.downloads().map(file => file.name) == ["buri-glacier-1.png", "buri-glacier-9.png"]
}

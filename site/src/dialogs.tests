// What the help and the evenings show as they open, in windows from 320 by 568 up.
import random
import test_tabs { BrowserTab, css, wait }
import ./earlier_visit { evening_of, remember, unlock, winning_evening }
import ./helpers { is_in_view, let_day_pass, open_phone }
import ./rules/player { loser, played, woken_after }
import ./rules/snapshot { Snapshot }

with test_tabs

const phones = [(320, 568), (360, 640), (375, 667), (568, 320), (667, 375), (844, 390)]

// The phones, both sides of where the layout changes, and some drawn at random.
fn windows(seed: Int) -> List<(Int, Int)> {
  var all = phones.list() + [(568, 568), (601, 602), (844, 560), (844, 561)]
  var rng = random.new(seed)
  for _ in 0..3 {
    (short, long) = (320 + rng.below(400), 568 + rng.below(500))
    all.extend([(short, long), (long, short)])
  }

  all
}

// What's out of sight as the dialog opens, or can't be brought into sight by scrolling it.
fn hidden_parts(tab: BrowserTab, at_once: [Str], by_scrolling: [Str] = []) -> List<Text> {
  var hidden = List<Text>()
  for part in at_once {
    if not is_seen(tab, css(part)) { hidden.push(part) }
  }

  if not tab.is_focused(css("dialog .primary")) { hidden.push("the focus") }
  var unseen = by_scrolling.map(part => css(part))
  unseen.extend(tab.texts(css("dialog button")).map(label => css("dialog button", text: label)))
  for _ in 0..12 {
    unseen.retain(part => not is_seen(tab, part))
    if not is_in_view(tab, css("dialog .primary")) { hidden.push("the main button") }
    if unseen.is_empty() { break }
    tab.scroll_by(css("dialog"), 0.0, 80.0)
  }

  hidden + unseen
}

// The main button could lie over it.
fn is_seen(tab: BrowserTab, target: Str) -> Bool {
  main_button = tab.bounding_box(css("dialog .primary"))
  is_in_view(tab, target)
    and tab.bounding_boxes(target).all(box => box == main_button or not box.overlaps(main_button))
}

fn expect_in_every_window(evening: Snapshot, headline: Str, by_scrolling: [Str] = []) {
  remember([evening])
  tab = open_phone()

  // With the next glacier open, a loss has all of its buttons.
  unlock(tab, 9)
  for (width, height) in windows(evening.ticks) {
    tab.resize(width, height)
    tab.reload()
    wait(500ms)
    expect tab.texts(css("h2")) == [headline]
    expect (width, height, hidden_parts(tab, [".portraits canvas", "h2"], by_scrolling))
      == (width, height, [])
  }
}

test "a first evening opens with its portrait, its headline and its main button in any window" {
  set_time_limit(5m)
  expect_in_every_window(evening_of(1, 1), "The first day ends")
}

test "so does a two-day win in any window" {
  set_time_limit(5m)
  expect_in_every_window(Snapshot(1, woken_after(3300)), "Búri is free!", [".earned"])
}

test "so does a third evening that's lost in any window" {
  set_time_limit(5m)
  loss = played(1, loser(), 3)
  expect_in_every_window(Snapshot(1, loss), "Búri sleeps on")
}

test "so does the ending in any window, and its stars out of 27 can be scrolled to" {
  set_time_limit(5m)
  win = winning_evening(9)
  expect win.portraits.size == 3
  expect_in_every_window(win, "Búri is free!", [".ending b", ".earned"])
}

test "the help opens with its heading and its main button in any window" {
  set_time_limit(5m)
  tab = open_phone()
  for (width, height) in windows(0) {
    tab.resize(width, height)
    tab.press("p")
    wait(500ms)
    expect (width, height, hidden_parts(tab, ["h2"])) == (width, height, [])
    tab.press("enter")
  }
}

test "each evening that has just been reached on a phone opens at its start" {
  set_time_limit(10m)
  tab = open_phone()
  for (width, height) in [(667, 375), (568, 320), (320, 568)] {
    tab.resize(width, height)
    let_day_pass(tab)
    expect (width, height, hidden_parts(tab, [".portraits canvas", "h2"])) == (width, height, [])
    tab.press("enter")
  }
}

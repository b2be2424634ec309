// What the help and the evenings show as they open, and what can be scrolled to in them.
import random
import test_tabs { BoundingBox, BrowserTab, css, open_blank_tab, wait }
import ./earlier_visit { evening_of, remember, show_evening, unlock, winning_evening }
import ./helpers { let_day_pass, open_slow_game, wake_him }
import ./rules/player { loser, nearly_free, played, woken_after }
import ./rules/snapshot { Snapshot }

with test_tabs

const phones = [(320, 568), (360, 640), (375, 667), (568, 320), (667, 375), (844, 390)]

// The phones, both sides of where the layout changes, and some drawn at random from 320 by 568 up.
fn windows(seed: Int) -> List<(Int, Int)> {
  var all = phones.list() + [(568, 568), (601, 602), (844, 560), (844, 561)]
  var rng = random.new(seed)
  for _ in 0..3 {
    (short, long) = (320 + rng.below(400), 568 + rng.below(500))
    all.extend([(short, long), (long, short)])
  }

  all
}

fn open_phone() -> BrowserTab {
  tab = open_blank_tab()
  tab.add_touch_screen()
  tab.resize(320, 568)
  tab.visit("/")
  tab.set_frame_rate(4)
  wait(1s)
  tab
}

// What's out of sight as the dialog opens, or can't be brought into sight by scrolling it.
fn hidden_parts(tab: BrowserTab, at_once: [Str], by_scrolling: [Str] = []) -> List<Text> {
  var hidden = List<Text>()
  for part in at_once {
    if not is_seen(tab, css(part)) { hidden.push(part) }
  }

  if not tab.is_focused(css("dialog .primary")) { hidden.push("the focus") }
  var unseen = by_scrolling.map(part => css(part))
  unseen.extend(tab.texts(css("dialog button")).map(label => css("dialog button", text: label)))
  for _ in 0..12 {
    unseen.retain(part => not is_seen(tab, part))
    if not is_in_view(tab, css("dialog .primary")) { hidden.push("the main button") }
    if unseen.is_empty() { break }
    tab.scroll_by(css("dialog"), 0.0, 80.0)
  }

  hidden + unseen
}

// The main button could lie over it.
fn is_seen(tab: BrowserTab, target: Str) -> Bool {
  main_button = tab.bounding_box(css("dialog .primary"))
  is_in_view(tab, target)
    and tab.bounding_boxes(target).all(box => box == main_button or not box.overlaps(main_button))
}

// Whether each match is wholly inside the window, and inside the open dialog's edges.
fn is_in_view(tab: BrowserTab, target: Str) -> Bool {
  edges = [tab.bounding_box(css("main")), tab.bounding_box(css("dialog"))]
  tab.bounding_boxes(target).all(box => edges.all(edge => is_within(box, edge)))
}

fn is_within(inner: BoundingBox, outer: BoundingBox) -> Bool {
  outer.x <= inner.x
    and outer.y <= inner.y
    and inner.x + inner.width <= outer.x + outer.width
    and inner.y + inner.height <= outer.y + outer.height
}

fn expect_in_every_window(evening: Snapshot, headline: Str, by_scrolling: [Str] = []) {
  remember([evening])
  tab = open_phone()

  // With the next glacier open, a loss has all of its buttons.
  unlock(tab, 9)
  for (width, height) in windows(evening.ticks) {
    tab.resize(width, height)
    tab.reload()
    wait(500ms)
    expect tab.texts(css("h2")) == [headline]
    expect (width, height, hidden_parts(tab, [".portraits canvas", "h2"], by_scrolling))
      == (width, height, [])
  }
}

test "a first evening opens with its portrait, its headline and its main button in any window" {
  set_time_limit(5m)
  expect_in_every_window(evening_of(1, 1), "The first day ends")
}

test "a two-day win opens with its portraits, its headline and its main button in any window" {
  set_time_limit(5m)
  expect_in_every_window(Snapshot(1, woken_after(3300)), "Búri is free!", [".earned"])
}

test "a loss opens with its portraits, its headline and its main button in any window" {
  set_time_limit(5m)
  loss = played(1, loser(), 3)
  expect_in_every_window(Snapshot(1, loss), "Búri sleeps on")
}

test "the ending opens at its start in any window, and its stars out of 27 can be scrolled to" {
  set_time_limit(5m)
  win = winning_evening(9)
  expect win.portraits.size == 3
  expect_in_every_window(win, "Búri is free!", [".ending b", ".earned"])
}

test "the help opens with its heading and its main button in any window" {
  set_time_limit(5m)
  is_by_key = each(true, false)
  tab = open_phone()
  for (width, height) in windows(0) {
    tab.resize(width, height)
    if is_by_key { tab.press("p") } else { tab.tap("Pause and help") }
    wait(500ms)
    expect (width, height, hidden_parts(tab, ["h2"])) == (width, height, [])
    expect tab.texts(css("dialog .primary")) == ["Keep licking"]
    tab.press("enter")
    expect tab.count(css("dialog")) == 0
  }
}

test "each evening that has just been reached on a phone opens at its start" {
  set_time_limit(10m)
  tab = open_phone()
  for (width, height) in [(667, 375), (568, 320), (320, 568)] {
    tab.resize(width, height)
    let_day_pass(tab)
    expect (width, height, hidden_parts(tab, [".portraits canvas", "h2"])) == (width, height, [])
    tab.press("enter")
  }
}

test "a win that has just been reached on the smallest phone opens at its start" {
  set_time_limit(5m)
  tab = open_phone()
  show_evening(tab, Snapshot(1, nearly_free()))
  wake_him(tab, 300)
  wait(1s)
  expect hidden_parts(tab, [".portraits canvas", "h2"]) == []
  tab.press("enter")
  expect tab.has_text(css(".welcome"), "Glacier 2:")
}

// The windows in which part of the open dialog is above or left of its edge, beyond any scrolling.
fn windows_that_cut_dialog(tab: BrowserTab) -> List<(Int, Int)> {
  var cutting = List<(Int, Int)>()
  for (width, height) in [(320, 480), (480, 280), (568, 320), (667, 280), (844, 390), (720, 580)] {
    tab.resize(width, height)
    tab.scroll_by(css("dialog"), -2000.0, -2000.0)
    edge = tab.bounding_box(css("dialog"))
    if tab.bounding_boxes(css("dialog > *")).any(part => part.x < edge.x or part.y < edge.y) {
      cutting.push((width, height))
    }
  }

  cutting
}

test "the help and each evening can be scrolled to the top, even in a window that's under 320 by 568" {
  set_time_limit(10m)
  tab = open_slow_game()
  tab.press("p")
  expect windows_that_cut_dialog(tab) == []
  tab.press("escape")
  for day in 1..=3 {
    if day > 1 { tab.click("Begin day {day}") }
    let_day_pass(tab)
    expect windows_that_cut_dialog(tab) == []
  }
}

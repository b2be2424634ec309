import random
import test_tabs { BrowserTab, becomes_true, css, wait }
import ./earlier_visit { show_evening }
import ./helpers { agree_to_start_over, hold_at, numbers_in, open_slow_game, point_at }
import ./rules/advice { Advice }
import ./rules/glacier { Cell, Chill, Glacier }
import ./rules/grid { Point, Vector, vector }
import ./rules/player { nearly_free }
import ./rules/snapshot { Snapshot }
import ./rules/terrain { mouth }
import ./rules/world { World }

with test_tabs

const blue = "It's turning blue. Let go!"
const frozen = "Frozen fast! She has to breathe it free, and the day runs on."

// What the page showed in one frame.
data Frame { sentence: Text, degrees: Int, tenths: Int }

fn read_frame(tab: BrowserTab) -> Frame {
  [degrees, tenths, sentence] = tab.texts(css(".warmth dd, .tally div:first-child dd, .advice"))
    else panic("the page shows those three")
  Frame {
    sentence,
    degrees: numbers_in(degrees)[0],
    tenths: numbers_in(tenths.replace(".", ""))[0],
  }
}

// Drags the held pointer round the corners, at two seconds a leg and five frames a second. It lets
// go at `lets_go_at` °C, and presses again at 36 °C.
fn drag_round(corners: [Vector], seconds: Int, lets_go_at: Int = 12) -> List<Frame> {
  tab = open_slow_game()

  // There are many frames to paint.
  tab.resize(400, 300)
  tab.set_frame_rate(5)
  wait(1s)
  var frames = List<Frame>(), is_down = false
  for i in 0..5 * seconds {
    (from, to) = (corners[i / 10 % corners.size], corners[(i / 10 + 1) % corners.size])
    at = from + (to - from) * (F64(i % 10) / 10.0)
    point_at(tab, at.x, at.y)
    degrees = frames.last()?.degrees else 38
    should_hold = if is_down { degrees > lets_go_at } else { degrees >= 36 }
    if should_hold and not is_down { tab.pointer_down() }
    if is_down and not should_hold { tab.pointer_up() }
    is_down = should_hold
    wait(200ms)
    frames.push(read_frame(tab))
  }

  tab.close()
  frames
}

// The frames in which a sentence that could have waited replaced one of under a second.
fn hasty_frames(frames: [Frame]) -> List<Frame> {
  var hasty = List<Frame>(), first = copy frames[0]
  for frame in frames {
    if frame.sentence == first.sentence { continue }
    is_urgent = [blue, frozen, "The sun has set."].has(frame.sentence)
    if frame.tenths - first.tenths < 10 and not is_urgent { hasty.push(frame) }
    first = frame
  }

  hasty
}

test "through an ordinary day, each sentence of advice stays for a second" {
  set_time_limit(10m)
  corners = [(300, 420), (500, 420), (500, 500), (330, 480), (400, 440), (650, 470)]
  frames = drag_round(corners.map(((x, y)) => vector(F64(x), F64(y))), 41)
  expect hasty_frames(frames) == []
  expect Set.of(frames.map(frame => frame.sentence)).size >= 5
  expect frames.last()?.sentence == "The sun has set."
}

test "on any route a sentence stays for a second, but neither warning is a frame late" {
  set_time_limit(10m)
  var rng = random.new(7), seen = Set<Text>()
  for lets_go_at in [-1, 5, 20] {
    corners = List.filled_by(6, _ => vector(F64(rng.between(200, 750)), F64(rng.between(300, 650))))
    frames = drag_round(corners, 14, lets_go_at: lets_go_at)
    expect hasty_frames(frames) == []
    for i in 1..frames.size {
      (before, now) = (frames[i - 1], frames[i])
      if now.degrees <= 12 < before.degrees { expect now.sentence == blue }
      if now.degrees == 0 { expect now.sentence == frozen }
      seen.add(now.sentence)
    }
  }

  expect seen.has(blue) and seen.has(frozen) and seen.size >= 6
}

test "the first lick, a new game and his waking each change the advice at once, and a pause doesn't" {
  set_time_limit(5m)
  tab = open_slow_game()
  news = read_frame(tab).sentence
  for _ in 0..2 {
    hold_at(tab, 500.0, 200.0)
    wait(250ms)
    tab.pointer_up()
    expect read_frame(tab).sentence.starts_with("Follow the salt")
    tab.press("p")
    wait(2s)
    tab.press("escape")
    wait(750ms)
    expect read_frame(tab).sentence.starts_with("Follow the salt")
    wait(250ms)
    expect read_frame(tab).sentence.starts_with("Her mouth warms")
    tab.press("p")
    tab.click("Start over")
    agree_to_start_over(tab)
    expect read_frame(tab).sentence == news
    wait(1s)
  }

  show_evening(tab, Snapshot(1, nearly_free()))
  tab.click("Begin day 2")
  expect read_frame(tab).sentence.starts_with("Any pools have frozen")
  hold_at(tab, 700.0, 550.0)
  expect becomes_true(5s, () => tab.texts(css("header .showing dd")) == ["90%"])
  expect read_frame(tab).sentence == "He wakes!"
}

// The advice once the tongue has lain for two seconds along a slot that's just wide enough for it.
fn advice_in_slot(chill: Chill, wall: Cell) -> Text {
  glacier = Glacier(id => {
    at = grid.center(id)
    if (at.y - mouth.y).abs() <= 120 {
      Cell { chill }
    } else if at.x < mouth.x + 600 and at.y < mouth.y + 400 {
      Cell { ..wall, chill }
    } else {
      Cell { ice: 12, chill }
    }
  })

  var saga = Saga(World(glacier, mouth) else panic("the mouth is in the slot")), given = Advice()
  for _ in 0..120 {
    saga.tick(:reach(Point { x: mouth.x + 2000, y: mouth.y }))
    given.follow(saga)
  }

  expect not saga.world.tongue.is_home() and saga.world.flesh.coldest() > 12_000
  advice(1, saga, given.hint)
}

test "the advice names a cold pocket from a chill of 31, unless refrozen ice grips the tongue" {
  (old_ice, new_ice) = (Cell { ice: 12 }, Cell { ice: 40, has_refrozen: true })
  expect advice_in_slot(30, old_ice).starts_with("Follow the salt")
  expect advice_in_slot(31, old_ice) == "A cold pocket is draining her warmth."
  for chill in 30..=31 {
    expect advice_in_slot(chill, new_ice)
      == "Meltwater has refrozen against her tongue. It will be slow coming home."
  }
}

import test_tabs { BrowserTab, TestColor, becomes_true, css, open_tab, wait }
import ./rules/designs { GlacierNumber }
import ./rules/player { last_lick }
import ./rules/terrain { Terrain }

pub fn stage() -> Text { css("#stage") }

// Where a place in the 960 by 800 world is on the canvas. This doesn't use the page's camera.
pub fn on_screen(tab: BrowserTab, x: F64, y: F64) -> (F64, F64) {
  box = tab.bounding_box(stage())
  scale = min(box.width / 960.0, box.height / 800.0)
  (box.width / 2.0 + (x - 480.0) * scale, box.height / 2.0 + (y - 400.0) * scale)
}

pub fn color_at(tab: BrowserTab, x: F64, y: F64) -> TestColor {
  (left, top) = on_screen(tab, x, y)
  tab.color_at(stage(), left, top)
}

pub fn point_at(tab: BrowserTab, x: F64, y: F64) {
  (left, top) = on_screen(tab, x, y)
  tab.point_at(stage(), left, top)
}

pub fn hold_at(tab: BrowserTab, x: F64, y: F64) {
  point_at(tab, x, y)
  tab.pointer_down()
}

pub fn is_pink(color: TestColor) -> Bool {
  color.r > 170 and color.r > color.g + 40 and color.b > color.g + 10
}

// This is the blue of cold flesh, and not that of the ice.
pub fn is_blue(color: TestColor) -> Bool {
  color.b > 190 and color.b > color.r + 90 and color.g > color.r + 25 and color.b > color.g + 35
}

// A low frame rate makes a test quicker, and the rules run at their own rate anyway.
pub fn open_game() -> BrowserTab {
  tab = open_tab("/")
  tab.set_frame_rate(5)
  wait(400ms)
  tab
}

// Each frame is 15 ticks, and a small window is quicker to paint.
pub fn open_slow_game() -> BrowserTab {
  tab = open_tab("/")
  tab.resize(720, 580)
  tab.set_frame_rate(4)
  wait(1s)
  tab
}

// It waits until a press can begin the day.
pub fn begin_day(tab: BrowserTab, day: Int) {
  tab.click("Begin day {day}")
  wait(500ms)
}

pub fn lick_for(tab: BrowserTab, time: Duration) {
  hold_at(tab, 290.0, 480.0)
  wait(time)
  tab.pointer_up()
}

pub fn let_day_pass(tab: BrowserTab) {
  tab.key_down("right")
  wait(500ms)
  tab.key_up("right")
  wait(43s)
}

pub fn agree_to_start_over(tab: BrowserTab) {
  tab.click(css("[role=alertdialog] button", text: "Start over"))
}

// The time and the freezes, as the header or the dialog shows them.
pub fn tally(tab: BrowserTab, place: Str) -> List<Text> { tab.texts(css("{place} .tally dd"))[..2] }

pub fn is_evening_of(tab: BrowserTab, number: GlacierNumber) -> Bool {
  tab.has_text(css("dialog.evening"), "Glacier {number}:")
}

pub fn is_untouched(tab: BrowserTab, number: GlacierNumber) -> Bool {
  total = Terrain(number).world().glacier.units().with_commas()
  tab.count(css("dialog")) == 0
    and tab.texts(css(".daylight")) == ["The first day 40 s"]
    and tab.texts(css(".water-count")) == ["{total} ice + 0 water = {total} units"]
}

// The captions of the portraits that an evening shows.
pub fn portraits(tab: BrowserTab) -> List<Text> { tab.texts(css("figure:not(.unpainted)")) }

// The whole numbers in a reading, such as "38 °C" or "73,096 ice + 440 water".
pub fn numbers_in(reading: Str) -> List<Int> {
  reading.replace(",", "").words().list().filter_map(word => word.to_int())
}

pub data Count { ice: Int, water: Int, total: Int }

// The count below the picture.
pub fn water_count(tab: BrowserTab) -> Count {
  [ice, water, total] = numbers_in(tab.texts(css(".water-count"))[0]) else panic("it has three")
  Count { ice, water, total }
}

// Goes on from the evening of `nearly_free`, and wakes him after so many ticks of day 2.
pub fn wake_him(tab: BrowserTab, ticks: Int, pause: Duration = 0s) {
  (place, lick_ticks) = last_lick(ticks)
  begin_day(tab, 2)
  hold_at(tab, 400.0, 200.0)
  wait(250ms)
  tab.pointer_up()
  tab.press("p")
  wait(pause)
  tab.press("escape")
  wait(250ms * ((ticks - lick_ticks) / 15))
  hold_at(tab, place.x, place.y)
  wait(2s)
  tab.pointer_up()
  wait(4s)
}

pub fn stars_shown(tab: BrowserTab) -> Int { tab.count(css("dialog.evening .earned .star.lit")) }

pub fn saved_picture(tab: BrowserTab) -> List<u8> {
  earlier = tab.downloads().size
  tab.click("Save the portraits")
  expect becomes_true(10s, () => tab.downloads().size > earlier)
  tab.downloads()[earlier].body
}

pub fn open_map(tab: BrowserTab) {
  if tab.count(css("dialog")) == 0 { tab.press("p") }
  tab.click("Map")
  wait(250ms)
}

pub fn map_place(number: Int) -> Text { css(".map li:nth-child({number}) button") }

pub fn map_states(tab: BrowserTab) -> List<Text> {
  tab.texts(css(".place")).map(
    text => ["Locked", "Game waiting", "Portraits kept"].first_where(it => text.ends_with(it))
      else ""
  )
}

pub fn visit_glacier_two_and_return(tab: BrowserTab) {
  for number in [2, 1] {
    open_map(tab)
    tab.click(map_place(number))
  }
}

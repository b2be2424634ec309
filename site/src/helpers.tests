import test_tabs { BrowserTab, TestColor, css }

pub fn stage() -> Text { css("#stage") }

// Where a place in the 960 by 800 world is on the canvas. This doesn't use the page's camera.
pub fn on_screen(tab: BrowserTab, x: F64, y: F64) -> (F64, F64) {
  box = tab.bounding_box(stage())
  scale = min(box.width / 960.0, box.height / 800.0)
  (box.width / 2.0 + (x - 480.0) * scale, box.height / 2.0 + (y - 400.0) * scale)
}

pub fn color_at(tab: BrowserTab, x: F64, y: F64) -> TestColor {
  (left, top) = on_screen(tab, x, y)
  tab.color_at(stage(), left, top)
}

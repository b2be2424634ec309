import test_tabs { BoundingBox, BrowserTab, css, open_tab, wait }
import ./earlier_visit { store_entry }
import ./helpers { color_at, hold_at, on_screen, stage, open_game }
import ./rules/bead
import ./rules/grid
import ./rules/terrain { Terrain }

with test_tabs

test "hollows and cold pockets are drawn where the rules have them" {
  set_time_limit(120s)
  tab = open_tab("/")
  wait(100ms)
  expect color_at(tab, 850.0, 300.0).g > 180
  for hollow in Terrain(1).hollows {
    expect color_at(tab, hollow.middle.x, hollow.middle.y).g < 60
  }

  for pocket in Terrain(1).cold_pockets {
    color = color_at(tab, pocket.middle.x, pocket.middle.y)
    expect color.g < 140 and color.g > color.b and color.g > color.r
  }
}

test "the sun waits for the first lick, and then crosses the sky" {
  set_time_limit(120s)
  tab = open_game()
  wait(5s)
  expect color_at(tab, 660.0, 164.0).r < 150
  hold_at(tab, 400.0, 220.0)
  wait(500ms)
  tab.pointer_up()
  wait(19.5s)
  expect color_at(tab, 660.0, 164.0).r > 250
}

test "the god's golden hair shows only once it has been licked" {
  set_time_limit(120s)
  tab = open_game()
  expect color_at(tab, 280.0, 365.0).r < 140
  hold_at(tab, 290.0, 470.0)
  wait(4s)
  tab.pointer_up()
  wait(2s)
  hair = color_at(tab, 280.0, 365.0)
  expect hair.r > 190 and hair.b < 130
}

test "the page fits, and the gauges keep off the cow, in a window of any shape" {
  set_time_limit(120s)
  tab = open_game()
  for (width, height) in [(360, 700), (844, 390), (820, 1100), (900, 880), (1920, 1000)] {
    tab.resize(width, height)
    expect not tab.overflows_horizontally(css("html"))
    header = tab.bounding_box(css("header"))
    (ear, _) = on_screen(tab, 360.0, 80.0)
    expect header.x > ear or not header.overlaps(tab.bounding_box(stage()))
  }
}

test "the advice can't hide a stretch that lies on the glacier's floor" {
  set_time_limit(120s)
  lowest =
    Terrain(1).world().glacier.cells.find_last_where(cell => cell.ice > 0) else panic("there's ice")
  bead_y = F64(grid.center(lowest).y + grid.cell_size / 2 - bead.radius) / 10.0
  tab = open_game()
  for (width, height) in [(360, 700), (1280, 800), (1024, 570), (844, 390), (568, 320)] {
    tab.resize(width, height)
    (_, y) = on_screen(tab, 480.0, bead_y)
    expect tab.bounding_box(css(".advice")).y > tab.bounding_box(stage()).y + y
  }
}

// Where a band across the whole world is in the window.
fn band(tab: BrowserTab, top: F64, bottom: F64) -> BoundingBox {
  canvas = tab.bounding_box(stage())
  (x, y) = on_screen(tab, 0.0, top)
  (far_x, far_y) = on_screen(tab, 960.0, bottom)
  BoundingBox { x: canvas.x + x, y: canvas.y + y, width: far_x - x, height: far_y - y }
}

test "on a phone on its side, no gauge covers a tongue that lies on top of the ice" {
  set_time_limit(120s)
  tab = open_game()
  tab.resize(568, 320)
  expect tab.bounding_boxes(css(".bar")).count(bar => bar.overlaps(band(tab, 230.0, 250.0))) == 0
}

test "in a window of any size, the gauges keep off the ice and can't hide a stretch in the sky" {
  set_time_limit(120s)
  tab = open_game()
  var hiding = List<(Int, Int)>()
  for width in [320, 480, 568, 667, 844, 1280, 1920] {
    for height in [280, 320, 390, 560, 561, 700, 1000] {
      tab.resize(width, height)
      tongue_width = band(tab, 0.0, 20.0).height
      is_thin = tab.bounding_boxes(css(".bar")).all(bar => bar.height < tongue_width / 2.0)
      kept_clear = band(tab, if is_thin { 230.0 } else { 0.0 }, 800.0)
      if tab.bounding_box(css("header")).overlaps(kept_clear) { hiding.push((width, height)) }
    }
  }

  expect hiding == []
}

test "each shortcut runs once for a press, however long its key is held" {
  set_time_limit(120s)
  tab = open_game()
  for command in commands {
    before = tab.screen()
    tab.key_down(command.keys)
    expect tab.screen() != before

    // An open dialog would keep the repeats from the page.
    tab.press("escape")
    after = tab.screen()
    tab.key_repeat(command.keys)
    expect tab.screen() == after
    tab.key_up(command.keys)
  }
}

test "a first dawn gives the glacier's name, its par and what's new, until the first lick" {
  set_time_limit(120s)
  tab = open_game()
  expect tab.texts(css(".welcome")) == ["Glacier 1: First Rime Par 60 s"]
  store_entry(tab, 3)
  tab.reload()
  expect tab.texts(css(".welcome, .advice")) == [
    "Glacier 3: The Troll's Marbles Par 70 s",
    "Boulders never melt, so lick your way around them.",
  ]

  hold_at(tab, 290.0, 470.0)
  wait(1s)
  expect tab.count(css(".welcome")) == 0
}

test "on an upright phone the picture has no empty bands, and the gauges have the room" {
  set_time_limit(120s)
  tab = open_game()
  for (width, height) in [(360, 640), (390, 664), (360, 740), (390, 800), (430, 932)] {
    tab.resize(width, height)
    picture = tab.bounding_box(stage())
    expect picture.width == F64(width) and (picture.height - picture.width / 1.2).abs() < 1.0
    expect tab.bounding_boxes(css(".bar")).all(bar => bar.height > 8.0)
    expect height < 700 or tab.bounding_boxes(css(".bar")).all(bar => bar.width > 320.0)
    footer = tab.bounding_box(css("footer"))
    expect (footer.y + footer.height - F64(height)).abs() < 1.0
  }
}

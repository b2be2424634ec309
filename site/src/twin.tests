// Plays the page and the bare rules side by side, so that a test can compare the picture with them.
import test_tabs { BrowserTab, open_tab, wait }
import ./earlier_visit { remember }
import ./helpers { open_slow_game, point_at }
import ./rules/carving { opened }
import ./rules/grid { Point, vector }
import ./rules/player { Player }
import ./rules/saga { Saga }
import ./rules/snapshot { Snapshot }
import ./rules/terrain { Terrain }
import ./rules/world { Intent }

pub data Twin { tab: BrowserTab, saga: Saga, intent: Intent = :pull_back }

pub fn Twin.new() -> Twin {
  tab = open_tab("/")
  tab.set_frame_rate(4)
  wait(1s)
  Twin.at_first_dawn(tab)
}

// This is quicker, for a test that plays whole days and reads no pixels closely.
pub fn Twin.in_small_window() -> Twin { Twin.at_first_dawn(open_slow_game()) }

fn Twin.at_first_dawn(tab: BrowserTab) -> Twin { Twin { tab, saga: Saga(Terrain(1).world()) } }

// Goes on from a first evening that the browser has kept.
pub fn Twin.at_dawn_after(evening: Snapshot) -> Twin {
  remember([evening])
  tab = open_tab("/")
  tab.set_frame_rate(4)
  tab.click("Begin day 2")
  wait(1s)
  var saga = opened(evening)
  saga.sleep()
  Twin { tab, saga }
}

pub fn Twin.hold_at(edit self, x: F64, y: F64) {
  point_at(@tab, x, y)
  if @intent == :pull_back { @tab.pointer_down() }
  @intent = :reach(Point.near(vector(x, y)))
}

pub fn Twin.let_go(edit self) {
  if @intent != :pull_back { @tab.pointer_up() }
  @intent = :pull_back
}

// Each frame is a quarter of a second.
pub fn Twin.play_frames(edit self, frames: Int) {
  wait(250ms * frames)
  for _ in 0..15 * frames { @saga.tick(@intent) }
}

// The player makes one choice for each frame.
pub fn Twin.play_until_evening(edit self, edit player: Player) {
  while @saga.phase != :night {
    match player.decide(@saga.world) {
      :reach(target) => @hold_at(target.pixels().x, target.pixels().y)
      :pull_back => @let_go()
    }

    @play_frames(1)
  }

  @let_go()
}

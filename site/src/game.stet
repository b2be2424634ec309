// The game that's being played.
import ./controls
import ./picture/ice { Layers }
import ./preferences
import ./rules/saga { Saga }
import ./rules/terrain { GlacierNumber, Terrain }
import ./rules/world { ticks_per_second }

pub var glacier_number: GlacierNumber = preferences.glacier
pub var saga = Saga(Terrain(@glacier_number).world())
pub var layers = Layers(@saga.world.glacier, Terrain(@glacier_number).cold_pockets)
pub var is_paused = false

// The rules run at a fixed rate, whatever the screen's. This is the part of a tick that's left
// over.
var ticks_due = 0.0

pub fn advance(seconds: F64) {
  if @is_paused { return }
  @ticks_due += seconds * F64(ticks_per_second)
  while @ticks_due >= 0.5 {
    @saga.tick(controls.intent(@saga.world.tongue.tip()))
    @ticks_due -= 1.0
  }
}

// A key that was held at sunset may have been let go in the dialog, where the game doesn't hear it.
pub fn begin_next_day() {
  controls.let_go()
  @saga.sleep()
}

pub fn start_over() {
  controls.let_go()
  resume()
  terrain = Terrain(@glacier_number)
  @saga = Saga(terrain.world())
  @layers = Layers(@saga.world.glacier, terrain.cold_pockets)
}

pub fn start_next_glacier() {
  @glacier_number = GlacierNumber.of(@glacier_number + 1) else 1
  preferences.remember_glacier(@glacier_number)
  start_over()
}

pub fn pause() {
  controls.let_go()
  @is_paused = true
}

pub fn resume() { @is_paused = false }

// The game that's being played.
import ./controls
import ./rules/world { ticks_per_second }
import ./picture/ice { Layers }
import ./rules/saga { Saga }
import ./rules/terrain { Terrain }

pub var saga = Saga(Terrain(1).world())
pub var layers = Layers(@saga.world.glacier, Terrain(1).cold_pockets)

// The rules run at a fixed rate, whatever the screen's. This is the part of a tick that's left
// over.
var ticks_due = 0.0

pub fn advance(seconds: F64) {
  @ticks_due += seconds * F64(ticks_per_second)
  while @ticks_due >= 0.5 {
    @saga.tick(controls.intent(@saga.world.tongue.tip()))
    @ticks_due -= 1.0
  }
}

// A simple player, for tests that need a whole game.
import ./flesh { blood_heat, degree }
import ./god
import ./grid { Point }
import ./motion
import ./saga { Saga }
import ./terrain { Circle, GlacierNumber, Terrain }
import ./world { Intent, World }

// It digs to each of `drains`, and then licks the nearest ice that hides the god.
pub data Player {
  drains: List<Circle> = [],
  heeds_blue: Bool = true,
  is_resting: Bool = false,
  last_busy_tick: Int = 0,
}

pub fn Player.decide(edit self, world: World) -> Intent {
  if @is_resting or not world.licked.is_empty() { @last_busy_tick = world.ticks }
  if world.flesh.coldest() == blood_heat { @is_resting = false }
  if @heeds_blue and world.flesh.coldest() <= 9 * degree { @is_resting = true }
  if world.ticks - @last_busy_tick > 150 { @is_resting = true }
  if @is_resting { return :pull_back }

  tip = world.tongue.tip().pixels()
  @drains.retain(drain => (drain.middle - tip).length() > 30.0)
  if @drains.first() is some(drain) { return :reach(Point.near(drain.middle)) }

  ahead = Point.near(tip + motion.heading(world.tongue) * 20.0)
  hidden = god.patches.filter(patch => world.glacier.is_solid(patch.cell))
  nearest =
    hidden.min_by(patch => grid.center(patch.cell).distance_squared(ahead)) else return :pull_back
  :reach(grid.center(nearest.cell))
}

// The game on its evening after so many days.
pub fn played(number: GlacierNumber, take player: Player, days: Int) -> Saga {
  var saga = Saga(Terrain(number).world())
  for _ in 0..days {
    saga.sleep()
    while saga.phase != :night { saga.tick(player.decide(saga.world)) }
  }

  saga
}

// Draws one frame of the game, from back to front.
import browser
import ../rules/saga { Saga, day_ticks, waking_ticks }
import ../rules/terrain { Terrain }
import ../rules/world { World }
import ./camera { Camera }
import ./tongue_picture
import ./cold
import ./cow
import ./sky
import ./flourishes
import ./ice
import ./layers { Layers }
import ./brush { Pen }

// `clock` is in seconds, and drives whatever moves just for show, unless that should keep still.
pub fn draw(pen: Pen, saga: Saga, terrain: Terrain, layers: Layers, clock: F64, is_still: Bool) {
  seconds = if is_still { 0.0 } else { clock }
  camera = Camera(F64(pen.canvas.width), F64(pen.canvas.height))
  pen.reset_transform()
  pen.scale(camera.scale, camera.scale)
  pen.translate(-camera.corner.x, -camera.corner.y)

  sky.draw(pen, camera, 1.0 - F64(saga.daylight_ticks_left()) / F64(day_ticks), seconds)
  layers.draw(pen, if saga.is_god_awake() { :empty_cave } else { :cave })
  ice.draw(
    pen,
    saga.world.glacier,
    layers,
    pockets: terrain.cold_pockets,
    paling_stretches: tongue_picture.paling_stretches(saga.world),
  )
  for pocket in terrain.cold_pockets { cold.draw_snowflake(pen, pocket, seconds) }
  if saga.is_god_awake() {
    draw_cow_and_tongue(pen, saga.world, seconds)
    flourishes.draw_rising(pen, rising_progress(saga), seconds)

    // He now stands in front of everything, and would hide the puff of a crumb that woke him.
    flourishes.draw_puffs(pen, saga.world, is_still)
  } else {
    flourishes.draw_snores(pen, seconds)

    // While she licks, the puffs go under the tongue, so that they can't hide a blue stretch.
    flourishes.draw_puffs(pen, saga.world, is_still)
    draw_cow_and_tongue(pen, saga.world, seconds)
  }

  if saga.phase == :dawn and saga.day == 1 {
    flourishes.draw_invitation(pen, terrain.first_lick(), seconds)
  }
}

fn draw_cow_and_tongue(pen: Pen, world: World, seconds: F64) {
  cow.draw(pen, world, seconds)
  tongue_picture.draw(pen, world, seconds)
  flourishes.draw_chips(pen, world, seconds)
}

// He takes the first half of his last dusk to stand up, and the rest to be admired.
fn rising_progress(saga: Saga) -> F64 {
  :dusk(ticks_left) = saga.phase else return 1.0
  min(2.0 * F64(waking_ticks - ticks_left) / F64(waking_ticks), 1.0)
}

// Draws one frame of the game, from back to front.
import browser
import ../rules/saga { Saga, day_ticks, waking_ticks }
import ../rules/terrain { Terrain }
import ./camera { Camera }
import ./tongue_picture
import ./cold
import ./cow
import ./sky
import ./flourishes
import ./ice
import ./layers { Layers }
import ./brush { Pen }

// `clock` is in seconds, and drives whatever moves just for show, unless that should keep still.
pub fn draw(pen: Pen, saga: Saga, terrain: Terrain, layers: Layers, clock: F64, is_still: Bool) {
  seconds = if is_still { 0.0 } else { clock }
  camera = Camera(F64(pen.canvas.width), F64(pen.canvas.height))
  pen.reset_transform()
  pen.scale(camera.scale, camera.scale)
  pen.translate(-camera.corner.x, -camera.corner.y)

  sky.draw(pen, camera, 1.0 - F64(saga.daylight_ticks_left()) / F64(day_ticks), seconds)
  layers.draw(pen, if saga.is_god_awake() { :empty_cave } else { :cave })
  paling_stretches = tongue_picture.paling_stretches(saga.world)
  ice.draw(
    pen,
    saga.world.glacier,
    layers,
    pockets: terrain.cold_pockets,
    paling_stretches: paling_stretches,
  )
  for pocket in terrain.cold_pockets { cold.draw_snowflake(pen, pocket, seconds) }
  if not saga.is_god_awake() {
    flourishes.draw_snores(pen, seconds)

    // These go under the tongue, so that they can't hide a blue stretch.
    flourishes.draw_puffs(pen, saga.world, is_still)
  }

  cow.draw(pen, saga.world, seconds)
  tongue_picture.draw(pen, saga.world, seconds)

  flourishes.draw_chips(pen, saga.world, seconds)
  if saga.phase == :dawn and saga.day == 1 {
    flourishes.draw_invitation(pen, terrain.first_lick(), seconds)
  }

  if saga.is_god_awake() {
    flourishes.draw_rising(pen, rising_progress(saga), seconds)
    flourishes.draw_puffs(pen, saga.world, is_still)
  }
}

// He takes the first half of his last dusk to stand up, and the rest to be admired.
fn rising_progress(saga: Saga) -> F64 {
  :dusk(ticks_left) = saga.phase else return 1.0
  min(2.0 * F64(waking_ticks - ticks_left) / F64(waking_ticks), 1.0)
}

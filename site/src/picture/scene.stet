// Draws one frame of the game, from back to front.
import browser
import ../rules/saga { Saga, day_ticks }
import ./camera { Camera }
import ./tongue_picture
import ./cow
import ./sky
import ./ice { Layers }
import ./brush { Pen }

// `seconds` drives whatever moves just for show.
pub fn draw(pen: Pen, saga: Saga, layers: Layers, seconds: F64) {
  camera = Camera(F64(pen.canvas.width), F64(pen.canvas.height))
  pen.reset_transform()
  pen.scale(camera.scale, camera.scale)
  pen.translate(-camera.corner.x, -camera.corner.y)

  sky.draw(pen, camera, 1.0 - F64(saga.daylight_ticks_left()) / F64(day_ticks), seconds)
  ice.draw_cave(pen, layers)
  ice.draw(pen, saga.world.glacier, layers)
  for pocket in layers.cold_pockets { ice.draw_cold_pocket(pen, pocket, seconds) }
  cow.draw(pen, saga.world, seconds)
  tongue_picture.draw(pen, saga.world, seconds)
  cow.draw_muzzle(pen, saga.world, seconds)
}

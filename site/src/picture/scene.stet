// Draws one frame of the game, from back to front.
import browser
import ../rules/saga { Saga }
import ./camera { Camera }
import ./tongue_picture
import ./ice { Layers }
import ./brush { Pen }

// `seconds` drives whatever moves just for show.
pub fn draw(pen: Pen, saga: Saga, layers: Layers, seconds: F64) {
  camera = Camera(F64(pen.canvas.width), F64(pen.canvas.height))
  pen.reset_transform()
  pen.clear_rect(0, 0, pen.canvas.width, pen.canvas.height)
  pen.scale(camera.scale, camera.scale)
  pen.translate(-camera.corner.x, -camera.corner.y)

  ice.draw_cave(pen, layers)
  ice.draw(pen, saga.world.glacier, layers)
  for pocket in layers.cold_pockets { ice.draw_cold_pocket(pen, pocket, seconds) }
  tongue_picture.draw(pen, saga.world, seconds)
}

// Draws a small picture of an untouched glacier, for the map.
import browser
import ../rules/designs { GlacierNumber }
import ../rules/glacier { Glacier }
import ./brush { Pen }
import ./camera { world_height, world_width }
import ./cold
import ./ice { Layers }

const scale = 0.5

// The sky above this is left out.
const top = 210.0

pub const width = world_width * scale
pub const height = (world_height - top) * scale

pub fn draw(pen: Pen, number: GlacierNumber, untouched: Glacier) {
  layers = Layers(number, untouched, sharpness: scale)
  pen.scale(scale, scale)
  pen.translate(0, -top)
  ice.draw_cave(pen, layers)
  ice.draw(pen, untouched, layers, pockets: layers.cold_pockets)
  for pocket in layers.cold_pockets { cold.draw_snowflake(pen, pocket, 0.0) }
}

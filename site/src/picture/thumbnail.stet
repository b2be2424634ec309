// Draws a small picture of an untouched glacier, for the map.
import browser
import ../rules/glacier { Glacier }
import ../rules/terrain { Terrain }
import ./brush { Pen }
import ./camera { world_height, world_width }
import ./cold
import ./ice
import ./layers { Layers }

const scale = 0.5

// The sky above this is left out.
const top = 210.0

pub const width = world_width * scale
pub const height = (world_height - top) * scale

pub fn draw(pen: Pen, terrain: Terrain, untouched: Glacier) {
  layers = Layers(terrain, untouched, sharpness: scale)
  pen.scale(scale, scale)
  pen.translate(0, -top)
  layers.draw(pen, :cave)
  ice.draw(pen, untouched, layers, pockets: terrain.cold_pockets)
  for pocket in terrain.cold_pockets { cold.draw_snowflake(pen, pocket, 0.0) }
}

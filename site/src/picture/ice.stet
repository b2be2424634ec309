// Draws the ice and the meltwater as they are now, in front of the cave.
import browser
import ../rules/glacier { Glacier, capacity }
import ../rules/grid { CellId, Vector, columns }
import ../rules/terrain { Circle }
import ./cold
import ./layers { Layers }
import ./outline { cell_pixels, shape_of }
import ./brush { Pen, trace }

// A portrait leaves out the cold pockets.
pub fn draw(
  pen: Pen,
  glacier: Glacier,
  layers: Layers,
  pockets: [Circle] = [],
  paling_stretches: [Vector] = [],
) {
  draw_water(pen, glacier)
  for pocket in pockets { cold.draw_on_bare(pen, pocket, paling_stretches) }
  ice = shape_of(glacier, cell => cell.ice > 0)
  trace(pen, "rgb(8 16 44 / 0.25)", 9.0, ice)
  pen.save()
  pen.clip(ice)
  layers.draw(pen, :frost)
  refrozen = shape_of(glacier, cell => cell.ice > 0 and cell.has_refrozen)
  pen.fill_style = "rgb(96 226 208 / 0.62)"
  pen.fill(refrozen)
  trace(pen, "rgb(226 255 250 / 0.6)", 1.5, refrozen)
  trace(pen, "rgb(255 255 255 / 0.22)", 12.0, ice)
  for pocket in pockets { cold.draw_on_ice(pen, pocket) }
  pen.restore()
  trace(pen, "rgb(240 252 255 / 0.9)", 1.8, ice)
}

fn draw_water(pen: Pen, glacier: Glacier) {
  pen.begin_path()
  for id, cell in glacier.cells {
    if cell.water > 0 and not cell.is_solid() { add_water(pen, glacier, id) }
  }

  pen.fill_style = "rgb(64 184 255 / 0.6)"
  pen.fill()
}

// Water that's resting on something lies flat, and reaches a little way under the smoothed edge of
// the ice. Water that's falling is a narrow streak.
fn add_water(pen: Pen, glacier: Glacier, id: CellId) {
  at = grid.center(id).pixels()
  half = cell_pixels / 2.0
  depth = cell_pixels * F64(glacier.cells[id].water) / F64(capacity)
  if glacier.cells.get(id + columns) is some(below) and below.room() > capacity / 4 {
    pen.rect(at.x - depth / 2.0 - 0.5, at.y - half, depth + 1.0, cell_pixels)
  } else {
    pen.rect(at.x - half - 2.0, at.y + half - depth, cell_pixels + 4.0, depth + 2.0)
  }
}

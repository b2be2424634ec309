// Draws the glacier, its tunnels and its meltwater.
import browser
import math { tau }
import ../rules/designs { GlacierNumber, design }
import ../rules/glacier { Cell, Glacier, capacity }
import ../rules/grid { CellId, Vector, cell_count, columns, vector }
import ../rules/terrain { Circle, Terrain }
import ./camera { world_height, world_width }
import ./cold
import ./god_picture
import ./outline { cell_pixels, outlines }
import ./brush { Pen, disc, jitter, offscreen, polygons, shading, trace }

// `cave` is what lies behind the ice, and `empty_cave` is the same once the god has left. `frost`
// is the ice before any of it has melted.
pub data Layers {
  cave: HTMLCanvasElement,
  empty_cave: HTMLCanvasElement,
  frost: HTMLCanvasElement,
  cold_pockets: List<Circle>,
  first_lick: Vector,
}

// What never changes in a glacier is painted once, at `sharpness` times the world's size.
pub fn Layers.new(number: GlacierNumber, untouched: Glacier, sharpness: F64 = 2.0) -> Layers {
  terrain = Terrain(number)
  cave = paint_cave(untouched, terrain, sharpness)
  god_picture.lay_down(cave)
  god_picture.draw(cave)
  (x, y) = design(number).first_lick
  Layers {
    cave: cave.canvas,
    empty_cave: paint_cave(untouched, terrain, sharpness).canvas,
    frost: paint_frost(untouched, design(number).tint, sharpness),
    cold_pockets: terrain.cold_pockets,
    first_lick: vector(F64(x), F64(y)),
  }
}

fn new_layer(sharpness: F64) -> Pen {
  pen = offscreen(world_width * sharpness, world_height * sharpness)
  pen.scale(sharpness, sharpness)
  pen
}

fn shape_of(glacier: Glacier, is_inside: fn(Cell) -> Bool) -> Path2D {
  polygons(outlines(glacier.cells.map(cell => is_inside(cell))))
}

fn paint_cave(glacier: Glacier, terrain: Terrain, sharpness: F64) -> Pen {
  pen = new_layer(sharpness)
  pen.save()

  // An open cell that's well below the surface is in a hollow.
  is_in_cave = List.filled_by(cell_count, id => {
    glacier.cells[id].ice > 0 or (not glacier.is_solid(id) and grid.center(id).pixels().y > 300.0)
  })

  pen.clip(polygons(outlines(is_in_cave)))
  pen.fill_style = shading(pen, 250.0, world_height, ["#1d3557", "#12203f", "#0b1229"])
  pen.fill_rect(0, 0, world_width, world_height)
  paint_facets(pen, 0.035)
  pen.restore()
  for i, boulder in terrain.boulders { paint_boulder(pen, boulder, i) }
  pen
}

// It's a fan of faces round an uneven peak, and is lit from the top left.
fn paint_boulder(pen: Pen, boulder: Circle, number: Int) {
  Circle { middle, radius } = boulder
  peak = middle + vector(jitter(number, 0) - 0.7, jitter(number, 1) - 0.8) * radius * 0.5
  rim = List.filled_by(11, corner => {
    angle = (F64(corner) + 0.5 * jitter(number, corner)) * tau / 11.0
    middle + vector(angle.cos(), angle.sin()) * (radius + 1.0)
  })

  for i, corner in rim {
    light = 33.0 - 9.0 * (corner - middle).dot(vector(0.4, 1.0)) / radius + 5.0 * jitter(i, number)
    face = polygons([[peak, corner, rim[(i + 1) % rim.size]]])
    pen.fill_style = "hsl(24 14% {light}%)"
    pen.fill(face)
    trace(pen, "hsl(24 14% {light}%)", 1.0, face)
  }

  trace(pen, "#2b2320", 2.0, polygons([rim]))
}

fn paint_frost(glacier: Glacier, tint: (Int, Int), sharpness: F64) -> HTMLCanvasElement {
  (hue, saturation) = tint
  pen = new_layer(sharpness)
  pen.fill_style = shading(pen, 240.0, world_height, [
    "hsl({hue - 9} {saturation + 10}% 85%)",
    "hsl({hue - 3} {saturation + 3}% 67%)",
    "hsl({hue + 3} {saturation - 8}% 52%)",
    "hsl({hue + 11} {saturation}% 38%)",
  ])
  pen.fill_rect(0, 0, world_width, world_height)
  paint_facets(pen, 0.13)
  paint_salt(pen, glacier)
  paint_shadow_of_god(pen, sharpness)
  paint_salt_grains(pen, glacier)
  pen.canvas
}

// Through the ice he's dim and colorless, so it's plain where he is, and that he isn't showing yet.
fn paint_shadow_of_god(pen: Pen, sharpness: F64) {
  shadow = new_layer(sharpness)
  god_picture.lay_down(shadow)
  god_picture.draw(shadow)
  pen.save()
  pen.global_alpha = 0.36
  pen.global_composite_operation = :luminosity
  pen.draw_image(shadow.canvas, 0, 0, world_width, world_height)

  // Those were his lights and darks, and this is his silhouette in blue.
  shadow.global_composite_operation = :source_in
  shadow.fill_style = "#1667c4"
  shadow.fill_rect(-world_width, -world_height, 2.0 * world_width, 2.0 * world_height)
  pen.global_composite_operation = :source_over
  pen.draw_image(shadow.canvas, 0, 0, world_width, world_height)
  pen.restore()
}

// Covers the world with uneven triangles, each of which catches a different amount of light.
fn paint_facets(pen: Pen, brightness: F64) {
  for row in 2..13 {
    for column in -1..15 {
      (first, opposite) = (facet_corner(column, row), facet_corner(column + 1, row + 1))
      for half, corner in [facet_corner(column + 1, row), facet_corner(column, row + 1)] {
        pen.fill_style = "rgb(255 255 255 / {brightness * jitter(row * 20 + column, half)})"
        pen.fill(polygons([[first, corner, opposite]]))
      }
    }
  }
}

fn facet_corner(column: Int, row: Int) -> Vector {
  corner = row * 20 + column
  vector(F64(column) + 0.7 * jitter(corner, 2), F64(row) + 0.7 * jitter(corner, 3)) * 68.0
}

fn paint_salt(pen: Pen, glacier: Glacier) {
  veins = shape_of(glacier, cell => cell.ground == :salt)
  trace(pen, "rgb(255 244 214 / 0.22)", 7.0, veins)
  pen.fill_style = "rgb(255 246 226 / 0.62)"
  pen.fill(veins)
}

// These go over his shadow, so that a vein can be followed through him and through the cold.
fn paint_salt_grains(pen: Pen, glacier: Glacier) {
  for id, cell in glacier.cells {
    if cell.ground != :salt { continue }
    at = grid.center(id).pixels() + vector(jitter(id, 0) - 0.5, jitter(id, 1) - 0.5) * cell_pixels
    disc(pen, if id % 3 == 0 { "#e3b36b" } else { "#fff" }, at, 0.7 + 1.2 * jitter(id, 2))
  }
}

pub fn draw_cave(pen: Pen, layers: Layers, has_sleeper: Bool = true) {
  cave = if has_sleeper { layers.cave } else { layers.empty_cave }
  pen.draw_image(cave, 0, 0, world_width, world_height)
}

// A portrait leaves out the cold pockets.
pub fn draw(
  pen: Pen,
  glacier: Glacier,
  layers: Layers,
  pockets: [Circle] = [],
  paling_stretches: [Vector] = [],
) {
  draw_water(pen, glacier)
  for pocket in pockets { cold.draw_on_bare(pen, pocket, paling_stretches) }
  ice = shape_of(glacier, cell => cell.ice > 0)
  trace(pen, "rgb(8 16 44 / 0.25)", 9.0, ice)
  pen.save()
  pen.clip(ice)
  pen.draw_image(layers.frost, 0, 0, world_width, world_height)
  refrozen = shape_of(glacier, cell => cell.ice > 0 and cell.has_refrozen)
  pen.fill_style = "rgb(96 226 208 / 0.62)"
  pen.fill(refrozen)
  trace(pen, "rgb(226 255 250 / 0.6)", 1.5, refrozen)
  trace(pen, "rgb(255 255 255 / 0.22)", 12.0, ice)
  for pocket in pockets { cold.draw_on_ice(pen, pocket) }
  pen.restore()
  trace(pen, "rgb(240 252 255 / 0.9)", 1.8, ice)
}

fn draw_water(pen: Pen, glacier: Glacier) {
  pen.begin_path()
  for id, cell in glacier.cells {
    if cell.water > 0 and not cell.is_solid() { add_water(pen, glacier, id) }
  }

  pen.fill_style = "rgb(64 184 255 / 0.6)"
  pen.fill()
}

// Water that's resting on something lies flat, and reaches a little way under the smoothed edge of
// the ice. Water that's falling is a narrow streak.
fn add_water(pen: Pen, glacier: Glacier, id: CellId) {
  at = grid.center(id).pixels()
  half = cell_pixels / 2.0
  depth = cell_pixels * F64(glacier.cells[id].water) / F64(capacity)
  if glacier.cells.get(id + columns) is some(below) and below.room() > capacity / 4 {
    pen.rect(at.x - depth / 2.0 - 0.5, at.y - half, depth + 1.0, cell_pixels)
  } else {
    pen.rect(at.x - half - 2.0, at.y + half - depth, cell_pixels + 4.0, depth + 2.0)
  }
}

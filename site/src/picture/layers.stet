// Paints what never changes in a glacier, just once, so that a frame has only to copy it.
import browser
import math { tau }
import ../rules/designs { design }
import ../rules/glacier { Glacier }
import ../rules/grid { Vector, cell_count, vector }
import ../rules/terrain { Circle, Terrain }
import ./brush { Pen, disc, jitter, offscreen, polygons, shading, trace }
import ./camera { world_height, world_width }
import ./god_picture
import ./outline { cell_pixels, outlines, shape_of }

// `cave` is what lies behind the ice, and `empty_cave` is the same once the god has left. `frost`
// is the ice before any of it has melted.
pub type Layer = cave | empty_cave | frost

// There's a canvas for each Layer, in that order.
pub type Layers { pub readonly canvases: List<HTMLCanvasElement> }

// They're painted at `sharpness` times the world's size.
pub fn Layers.new(terrain: Terrain, untouched: Glacier, sharpness: F64 = 2.0) -> Layers {
  Layers { canvases: Layer.all.map(layer => paint(layer, terrain, untouched, sharpness).canvas) }
}

pub fn Layers.draw(self, pen: Pen, layer: Layer) {
  pen.draw_image(@canvases[Int(layer)], 0, 0, world_width, world_height)
}

fn paint(layer: Layer, terrain: Terrain, untouched: Glacier, sharpness: F64) -> Pen {
  match layer {
    :cave => {
      pen = paint_cave(untouched, terrain, sharpness)
      god_picture.lay_down(pen)
      god_picture.draw(pen)
      pen
    }
    :empty_cave => paint_cave(untouched, terrain, sharpness)
    :frost => paint_frost(untouched, design(terrain.number).tint, sharpness)
  }
}

fn new_layer(sharpness: F64) -> Pen {
  pen = offscreen(world_width * sharpness, world_height * sharpness)
  pen.scale(sharpness, sharpness)
  pen
}

fn paint_cave(glacier: Glacier, terrain: Terrain, sharpness: F64) -> Pen {
  pen = new_layer(sharpness)
  pen.save()

  // An open cell that's well below the surface is in a hollow.
  is_in_cave = List.filled_by(cell_count, id => {
    glacier.cells[id].ice > 0 or (not glacier.is_solid(id) and grid.center(id).pixels().y > 300.0)
  })

  pen.clip(polygons(outlines(is_in_cave)))
  pen.fill_style = shading(pen, 250.0, world_height, ["#1d3557", "#12203f", "#0b1229"])
  pen.fill_rect(0, 0, world_width, world_height)
  paint_facets(pen, 0.035)
  pen.restore()
  for i, boulder in terrain.boulders { paint_boulder(pen, boulder, i) }
  pen
}

// It's a fan of faces round an uneven peak, and is lit from the top left.
fn paint_boulder(pen: Pen, boulder: Circle, number: Int) {
  Circle { middle, radius } = boulder
  peak = middle + vector(jitter(number, 0) - 0.7, jitter(number, 1) - 0.8) * radius * 0.5
  rim = List.filled_by(11, corner => {
    angle = (F64(corner) + 0.5 * jitter(number, corner)) * tau / 11.0
    middle + vector(angle.cos(), angle.sin()) * (radius + 1.0)
  })

  for i, corner in rim {
    light = 33.0 - 9.0 * (corner - middle).dot(vector(0.4, 1.0)) / radius + 5.0 * jitter(i, number)
    face = polygons([[peak, corner, rim[(i + 1) % rim.size]]])
    pen.fill_style = "hsl(24 14% {light}%)"
    pen.fill(face)
    trace(pen, "hsl(24 14% {light}%)", 1.0, face)
  }

  trace(pen, "#2b2320", 2.0, polygons([rim]))
}

fn paint_frost(glacier: Glacier, tint: (Int, Int), sharpness: F64) -> Pen {
  (hue, saturation) = tint
  pen = new_layer(sharpness)
  pen.fill_style = shading(pen, 240.0, world_height, [
    "hsl({hue - 9} {saturation + 10}% 85%)",
    "hsl({hue - 3} {saturation + 3}% 67%)",
    "hsl({hue + 3} {saturation - 8}% 52%)",
    "hsl({hue + 11} {saturation}% 38%)",
  ])
  pen.fill_rect(0, 0, world_width, world_height)
  paint_facets(pen, 0.13)
  paint_salt(pen, glacier)
  paint_shadow_of_god(pen, sharpness)
  paint_salt_grains(pen, glacier)
  pen
}

// Through the ice he's dim and colorless, so it's plain where he is, and that he isn't showing yet.
fn paint_shadow_of_god(pen: Pen, sharpness: F64) {
  shadow = new_layer(sharpness)
  god_picture.lay_down(shadow)
  god_picture.draw(shadow)
  pen.save()
  pen.global_alpha = 0.36
  pen.global_composite_operation = :luminosity
  pen.draw_image(shadow.canvas, 0, 0, world_width, world_height)

  // Those were his lights and darks, and this is his silhouette in blue.
  shadow.global_composite_operation = :source_in
  shadow.fill_style = "#1667c4"
  shadow.fill_rect(-world_width, -world_height, 2.0 * world_width, 2.0 * world_height)
  pen.global_composite_operation = :source_over
  pen.draw_image(shadow.canvas, 0, 0, world_width, world_height)
  pen.restore()
}

// Covers the world with uneven triangles, each of which catches a different amount of light.
fn paint_facets(pen: Pen, brightness: F64) {
  for row in 2..13 {
    for column in -1..15 {
      (first, opposite) = (facet_corner(column, row), facet_corner(column + 1, row + 1))
      for half, corner in [facet_corner(column + 1, row), facet_corner(column, row + 1)] {
        pen.fill_style = "rgb(255 255 255 / {brightness * jitter(row * 20 + column, half)})"
        pen.fill(polygons([[first, corner, opposite]]))
      }
    }
  }
}

fn facet_corner(column: Int, row: Int) -> Vector {
  corner = row * 20 + column
  vector(F64(column) + 0.7 * jitter(corner, 2), F64(row) + 0.7 * jitter(corner, 3)) * 68.0
}

fn paint_salt(pen: Pen, glacier: Glacier) {
  veins = shape_of(glacier, cell => cell.ground == :salt)
  trace(pen, "rgb(255 244 214 / 0.22)", 7.0, veins)
  pen.fill_style = "rgb(255 246 226 / 0.62)"
  pen.fill(veins)
}

// These go over his shadow, so that a vein can be followed through him and through the cold.
fn paint_salt_grains(pen: Pen, glacier: Glacier) {
  for id, cell in glacier.cells {
    if cell.ground != :salt { continue }
    at = grid.center(id).pixels() + vector(jitter(id, 0) - 0.5, jitter(id, 1) - 0.5) * cell_pixels
    disc(pen, if id % 3 == 0 { "#e3b36b" } else { "#fff" }, at, 0.7 + 1.2 * jitter(id, 2))
  }
}

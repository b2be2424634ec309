// Shorthands for drawing on a canvas.
import browser
import math { tau }
import ../rules/grid { Vector }

pub type Pen = CanvasRenderingContext2D

// A pen for a new canvas that isn't on the page.
pub fn offscreen(width: F64, height: F64) -> Pen {
  canvas = document.create_element("canvas")
  canvas.width = width
  canvas.height = height
  canvas.get_context("2d") else panic("a new canvas has a 2D context")
}

// `path` is in SVG's notation, here and in `stroke`.
pub fn fill(pen: Pen, color: Str, path: Str) {
  pen.fill_style = color
  pen.fill(Path2D(path))
}

pub fn stroke(pen: Pen, color: Str, width: F64, path: Str) {
  trace(pen, color, width, Path2D(path))
}

pub fn trace(pen: Pen, color: Str, width: F64, path: Path2D) {
  pen.stroke_style = color
  pen.line_width = width
  pen.line_cap = :round
  pen.line_join = :round
  pen.stroke(path)
}

pub fn disc(pen: Pen, color: Str, at: Vector, radius: F64) {
  pen.fill_style = color
  pen.begin_path()
  pen.arc(at.x, at.y, radius, 0, tau)
  pen.fill()
}

// A light that fades out toward its rim. `rgb` is three numbers, as in "255 200 0".
pub fn glow(pen: Pen, rgb: Str, strength: F64, at: Vector, radius: F64) {
  light = pen.create_radial_gradient(at.x, at.y, 0, at.x, at.y, radius)
  light.add_color_stop(0, "rgb({rgb} / {strength})")
  light.add_color_stop(0.45, "rgb({rgb} / {strength * 0.4})")
  light.add_color_stop(1, "rgb({rgb} / 0)")
  pen.fill_style = light
  pen.fill_rect(at.x - radius, at.y - radius, 2.0 * radius, 2.0 * radius)
}

// Colors that are evenly spaced from one height down to another.
pub fn shading(pen: Pen, top: F64, bottom: F64, colors: [Str]) -> CanvasGradient {
  gradient = pen.create_linear_gradient(0, top, 0, bottom)
  for i, color in colors {
    gradient.add_color_stop(F64(i) / F64(colors.size - 1), color)
  }

  gradient
}

pub fn polygons(loops: [List<Vector>]) -> Path2D {
  path = Path2D()
  for points in loops {
    path.move_to(points[0].x, points[0].y)
    for point in points[1..] { path.line_to(point.x, point.y) }
    path.close_path()
  }

  path
}

// Draws something, and then its reflection in the line x = 0.
pub fn mirrored(pen: Pen, draw: fn()) {
  for _ in 0..2 {
    draw()
    pen.scale(-1, 1)
  }
}

// A number from 0 to 1 that looks random, but is the same in every frame.
pub fn jitter(item: Int, aspect: Int) -> F64 {
  ((F64(item) * 12.9898 + F64(aspect) * 78.233).sin() * 43758.5453).floor_mod(1.0)
}

// Draws what surrounds the glacier: the sky, the far peaks and the rock.
import browser
import math { pi }
import ../rules/grid { Vector, vector }
import ./brush { Pen, disc, glow, jitter, polygons, shading, trace }
import ./camera { Camera }

const horizon = 262.0

// `day_gone` runs from 0 at dawn to 1 at sunset.
pub fn draw(pen: Pen, camera: Camera, day_gone: F64, seconds: F64) {
  noon = (day_gone * pi).sin()
  middle = "hsl({262.0 - 36.0 * noon} 50% {19.0 + 7.0 * noon}%)"
  low = "rgb({214.0 - 130.0 * noon} {104.0 + 46.0 * noon} {112.0 + 76.0 * noon})"
  pen.fill_style = shading(pen, 0.0, horizon, ["#0a0c22", "#14173c", middle, low])
  pen.fill_rect(camera.corner.x, camera.corner.y, camera.size.x, horizon + 40.0 - camera.corner.y)
  draw_stars(pen, camera, seconds)
  draw_aurora(pen, camera, seconds)
  draw_sun(pen, vector(400.0 + 520.0 * day_gone, 200.0 - 36.0 * noon))
  draw_peaks(pen, camera, "#383568", 54.0, 58.0)
  draw_peaks(pen, camera, "#22305a", 37.0, 26.0)
  draw_rock(pen, camera)
}

fn draw_stars(pen: Pen, camera: Camera, seconds: F64) {
  area = vector(camera.size.x, horizon - 60.0 - camera.corner.y)
  for star in 0..130 {
    pen.global_alpha = 0.55 + 0.4 * (seconds * (0.5 + jitter(star, 2)) + F64(star)).sin()
    at = camera.corner + area.times(vector(jitter(star, 0), jitter(star, 1)))
    disc(pen, "#e8ecff", at, 0.5 + 1.1 * jitter(star, 3).powi(3))
  }

  pen.global_alpha = 1
}

// The aurora is a curtain of upright rays, which sway and brighten in waves.
fn draw_aurora(pen: Pen, camera: Camera, seconds: F64) {
  ray_width = camera.size.x / 160.0
  pen.fill_style = shading(pen, -110.0, 30.0, [
    "rgb(150 90 255 / 0)",
    "rgb(130 110 255 / 0.25)",
    "rgb(70 220 210 / 0.5)",
    "rgb(110 255 190)",
    "rgb(110 255 190 / 0)",
  ])
  for ray in 0..=160 {
    x = camera.corner.x + F64(ray) * ray_width
    pen.save()
    pen.translate(
      x,
      150.0 + 22.0 * (x / 130.0 + seconds * 0.2).sin() + 9.0 * (x / 47.0 - seconds * 0.3).sin(),
    )
    pen.global_alpha = 0.09 + 0.06 * (x / 85.0 + seconds * 0.5).sin() + 0.025 * jitter(ray, 0)
    pen.fill_rect(-ray_width, -110, 2.0 * ray_width, 140)
    pen.restore()
  }
}

fn draw_sun(pen: Pen, at: Vector) {
  glow(pen, "255 170 90", 0.6, at, 110.0)
  glow(pen, "255 236 190", 1.0, at, 34.0)
  disc(pen, "#fff6dc", at, 14.0)
}

// The land below a jagged line, which has a corner every `step` pixels across the canvas.
fn land(camera: Camera, step: F64, bottom: F64, height_at: fn(Int) -> F64) -> Path2D {
  first = (camera.corner.x / step).floor().to_int_clamped() - 1
  last = ((camera.corner.x + camera.size.x) / step).ceil().to_int_clamped() + 1
  var points: List<Vector> = [vector(F64(last) * step, bottom), vector(F64(first) * step, bottom)]
  for corner in first..=last { points.push(vector(F64(corner) * step, height_at(corner))) }
  polygons([points])
}

fn draw_peaks(pen: Pen, camera: Camera, color: Str, step: F64, height: F64) {
  pen.fill_style = color
  pen.fill(land(camera, step, horizon + 60.0, corner => horizon - 8.0 - height * jitter(corner, 5)))
}

// The rock is drawn in strata. The glacier is drawn over it afterward.
fn draw_rock(pen: Pen, camera: Camera) {
  bottom = camera.corner.y + camera.size.y + 10.0
  for layer, color in ["#232848", "#1d2240", "#181c38", "#141730", "#101329", "#0a0c22"] {
    top = horizon + F64(layer) * 96.0
    roughness = if layer == 0 { 5.0 } else { 30.0 }
    stratum = land(
      camera,
      44.0,
      if layer == 5 { bottom } else { top + 130.0 },
      corner => top + roughness * jitter(corner, layer),
    )
    pen.fill_style = color
    pen.fill(stratum)
    trace(pen, if layer == 0 { "#a9c4e4" } else { "rgb(140 160 230 / 0.08)" }, 2.0, stratum)
  }
}

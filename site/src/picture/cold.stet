// Draws the cold pockets. The cold stays where it is even when the ice has gone.
import browser
import math { tau }
import ../rules/grid { Vector }
import ../rules/terrain { Circle }
import ./brush { Pen, stroke, trace }

// On the ice, a pocket is a dark green, so that a blue stretch and its white flash stand out.
pub fn draw_on_ice(pen: Pen, pocket: Circle) {
  fill_haze(pen, pocket, discs([pocket.middle], pocket.radius))
}

// Where the ice is gone it's fainter, so that the god keeps his colors.
pub fn draw_on_bare(pen: Pen, pocket: Circle, paling_stretches: [Vector]) {
  whole = discs([pocket.middle], pocket.radius)
  pen.save()
  pen.global_alpha = 0.32
  fill_haze(pen, pocket, whole)

  // It deepens by steps around a stretch that's paling, to what it is on the ice.
  pen.global_alpha = 0.2
  for reach in 34..58 by 4 { fill_haze(pen, pocket, discs(paling_stretches, F64(reach))) }

  // So little haze wouldn't show in a dark tunnel. This tints only what's darker than it is.
  pen.global_alpha = 1.0
  pen.global_composite_operation = :lighten
  pen.fill_style = fading(pen, pocket, ["rgb(0 60 30)", "rgb(0 60 30 / 0.8)", "rgb(0 60 30 / 0)"])
  pen.fill(whole)

  // A ring of frost shows how far it reaches.
  pen.global_composite_operation = :source_over
  pen.set_line_dash([0.1, 7.0])
  trace(pen, "rgb(190 255 215 / 0.75)", 2.4, discs([pocket.middle], 0.8 * pocket.radius))
  pen.restore()
}

fn fill_haze(pen: Pen, pocket: Circle, shape: Path2D) {
  pen.fill_style =
    fading(pen, pocket, ["rgb(0 56 22 / 0.66)", "rgb(0 76 40 / 0.42)", "rgb(0 110 70 / 0)"])
  pen.fill(shape)
}

// Colors that are evenly spaced from the edge of a pocket's heart out to its rim.
fn fading(pen: Pen, pocket: Circle, colors: [Str]) -> CanvasGradient {
  Circle { middle, radius } = pocket
  gradient =
    pen.create_radial_gradient(middle.x, middle.y, radius * 0.4, middle.x, middle.y, radius)
  for i, color in colors {
    gradient.add_color_stop(F64(i) / F64(colors.size - 1), color)
  }

  gradient
}

fn discs(middles: [Vector], radius: F64) -> Path2D {
  path = Path2D()
  for middle in middles {
    path.move_to(middle.x + radius, middle.y)
    path.arc(middle.x, middle.y, radius, 0, tau)
  }

  path
}

pub fn draw_snowflake(pen: Pen, pocket: Circle, seconds: F64) {
  pen.save()
  pen.translate(pocket.middle.x, pocket.middle.y)
  pen.rotate(seconds * 0.15 + pocket.radius)
  for _ in 0..6 {
    stroke(
      pen,
      "rgb(226 255 232 / 0.7)",
      1.5,
      "M0 3V30 M-7 19L0 12L7 19 M-4 26L0 22L4 26 M24 42h0.1",
    )
    pen.rotate(tau / 6.0)
  }

  pen.restore()
}

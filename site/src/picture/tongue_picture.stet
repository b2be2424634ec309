// Draws the tongue, with each stretch in the color of its own temperature.
import browser
import vectors { Vec3, vec3 }
import ../rules/bead
import ../rules/flesh { Temperature, blood_heat, blue_point, degree, freezing_point }
import ../rules/grid { Vector }
import ../rules/world { World }
import ./brush { Pen, fill, glow, jitter, trace }

// A stretch starts to lose its pink here, and is fully blue by the blue point.
const paling_point = 21 * degree

pub fn color_of(temperature: Temperature) -> Vec3<F64> {
  (red, pink) = (vec3(250.0, 92.0, 122.0), vec3(232.0, 128.0, 176.0))
  (blue, frost) = (vec3(48.0, 104.0, 255.0), vec3(120.0, 186.0, 255.0))
  if temperature > paling_point {
    pink.mix(red, share(temperature, paling_point, blood_heat))
  } else if temperature > blue_point {
    blue.mix(pink, share(temperature, blue_point, paling_point))
  } else {
    frost.mix(blue, share(temperature, freezing_point, blue_point))
  }
}

fn share(value: Int, low: Int, high: Int) -> F64 { F64(value - low) / F64(high - low) }

fn css(color: Vec3<F64>) -> Text { "rgb({color.x.round()} {color.y.round()} {color.z.round()})" }

data Stretch { middle: Vector, path: Path2D, width: F64, temperature: Temperature }

// Each stretch curves round its bead, from halfway to one neighbor to halfway to the other.
fn stretches(world: World) -> List<Stretch> {
  points = world.tongue.beads.map(place => place.pixels())
  last = points.size - 1
  var found = List<Stretch>()
  for i, middle in points {
    (from, to) = (middle.mix(points[max(i - 1, 0)], 0.5), middle.mix(points[min(i + 1, last)], 0.5))
    path = Path2D()
    path.move_to(from.x, from.y)
    path.quadratic_curve_to(middle.x, middle.y, to.x, to.y)
    width = F64(2 * bead.radius / grid.grains_per_pixel) - 0.8 * F64(max(i + 4 - last, 0))
    found.push(Stretch { middle, path, width, temperature: world.flesh.temperatures[last - i] })
  }

  found
}

// Where each stretch is that's colder than the paling point, whether or not it's blue yet.
pub fn paling_stretches(world: World) -> List<Vector> {
  var found = List<Vector>()
  for stretch, place in world.tongue.beads.reversed() {
    if world.flesh.temperatures[stretch] < paling_point { found.push(place.pixels()) }
  }

  found
}

pub fn draw(pen: Pen, world: World, seconds: F64) {
  if world.tongue.is_home() { return }
  all = stretches(world)
  for i, stretch in all { draw_aura(pen, stretch, i < world.breath_reach(), seconds) }
  for it in all {
    trace(pen, css(color_of(it.temperature) * 0.55), it.width, it.path)
  }

  for it in all {
    trace(pen, css(color_of(it.temperature)), it.width - 3.5, it.path)
  }

  for it in all {
    trace(pen, css(color_of(it.temperature) * 0.78), 1.6, it.path)
  }

  pen.save()
  pen.translate(2.5, -3.5)
  for it in all {
    trace(pen, css(color_of(it.temperature).mix(vec3(255.0, 255.0, 255.0), 0.45)), 2.4, it.path)
  }

  pen.restore()
  for i, stretch in all {
    if stretch.temperature <= freezing_point { draw_frost(pen, stretch.middle, jitter(i, 0)) }
  }
}

// Warm flesh glows, blue flesh flashes a warning, and the cow's breath is golden.
fn draw_aura(pen: Pen, stretch: Stretch, is_breathed_on: Bool, seconds: F64) {
  if is_breathed_on {
    glow(pen, "255 196 84", 0.55, stretch.middle, 32.0)
  } else if flesh.is_blue(stretch.temperature) {
    glow(pen, "225 242 255", 0.6 + 0.3 * (seconds * 12.0).sin(), stretch.middle, 30.0)
  } else {
    glow(
      pen,
      "255 110 110",
      0.25 * share(stretch.temperature, blue_point, blood_heat),
      stretch.middle,
      36.0,
    )
  }
}

fn draw_frost(pen: Pen, at: Vector, angle: F64) {
  pen.save()
  pen.translate(at.x, at.y)
  pen.rotate(angle)
  fill(
    pen,
    "rgb(245 252 255 / 0.92)",
    "M0 -25L4 -7L21 -12L8 0L21 12L4 7L0 25L-4 7L-21 12L-8 0L-21 -12L-4 -7Z",
  )
  pen.restore()
}

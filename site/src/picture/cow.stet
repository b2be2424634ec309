// Draws Auðumbla, the cow. Her head has its own coordinates, with her mouth at 0, 0.
import browser
import ../rules/grid { Vector, vector }
import ../rules/terrain { mouth }
import ../rules/world { World }
import ./brush { Pen, disc, fill, glow, jitter, mirrored, shading, stroke }

const hide = "#f8f1e4"
const hide_shadow = "#b9b6d6"
const ink = "#2a2140"

type Mood = content | worried | stuck

fn mood_of(world: World) -> Mood {
  if world.flesh.is_stuck() { return :stuck }
  if world.flesh.has_blue_stretch() { :worried } else { :content }
}

pub fn draw(pen: Pen, world: World, seconds: F64) {
  glow(pen, "190 170 255", 0.3, vector(190.0, 130.0), 190.0)
  draw_body(pen, seconds)
  pen.save()
  pose_head(pen, world, seconds)
  mirrored(pen, () => draw_horn_and_ear(pen, mood_of(world), seconds))
  draw_face(pen, seconds)
  gaze = (world.tongue.tip().pixels() - mouth.pixels() + vector(30.0, 90.0)).normalize_or_zero()
  for side in [-1.0, 1.0] { draw_eye(pen, side, gaze, mood_of(world), seconds) }
  draw_muzzle(pen)
  pen.restore()
}

fn draw_muzzle(pen: Pen) {
  fill(pen, "#e89aa2", "M-40 -16C-40 34 40 34 40 -16Z")
  fill(pen, "#5c1a36", "M-31 -14C-30 22 30 22 31 -14Z")
  disc(pen, "#fa5c7a", vector(0.0, 1.0), 10.0)
  pen.fill_style = shading(pen, -70.0, 0.0, ["#ffd3cb", "#f9b9b8", "#eb9aa5"])
  pen.fill(
    Path2D(
      "M0 -68C34 -68 58 -54 58 -30C58 -6 34 -3 0 -6C-34 -3 -58 -6 -58 -30C-58 -54 -34 -68 0 -68Z"
    )
  )
  mirrored(pen, () => fill(pen, "#9c4a66", "M17 -35C17 -48 34 -52 35 -41C36 -32 19 -25 17 -35Z"))
  stroke(pen, "rgb(255 255 255 / 0.55)", 4.0, "M-14 -59Q0 -62 14 -59")
}

// Her head turns about her mouth, so the tongue stays in it.
fn pose_head(pen: Pen, world: World, seconds: F64) {
  sway = if mood_of(world) == :stuck {
    0.05 * (seconds * 22.0).sin()
  } else {
    0.02 * (seconds * 1.3).sin()
  }

  pen.translate(mouth.pixels().x, mouth.pixels().y)
  pen.rotate(sway - 0.17)
  pen.scale(0.94, 0.94)
}

fn draw_body(pen: Pen, seconds: F64) {
  flick = 9.0 * (seconds * 1.7).sin()
  stroke(pen, "#dcd6e0", 7.0, "M-84 190C-128 200 -132 160 {flick - 122.0} 128")
  fill(pen, "#e9b44c", "M{flick - 122.0} 136c-18 -10 -8 -32 6 -42c0 14 16 32 -6 42Z")
  body = Path2D(
    "M-70 262C-112 250 -108 140 -44 122C0 110 50 128 100 112C140 98 170 78 220 84L250 170C226 200 220 250 180 260Z"
  )
  pen.fill_style = shading(pen, 100.0, 262.0, [hide, "#e9e2e0", hide_shadow])
  pen.fill(body)
  pen.save()
  pen.clip(body)
  draw_night(
    pen,
    "M-110 110H-8C6 150 -26 156 -36 176C-50 204 -90 180 -110 200Z M30 100H140C150 140 122 146 120 176C116 212 62 214 54 184C48 162 14 150 30 100Z M156 172C176 158 196 180 186 200C172 218 138 196 156 172Z",
    vector(-110.0, 100.0),
    vector(310.0, 120.0),
    seconds,
  )
  stroke(pen, "rgb(255 240 190 / 0.5)", 0.8, "M52 136L78 160L86 182L100 158L122 126")
  stroke(pen, "#fff3c8", 4.0, "M52 136h0.1M78 160h0.1M86 182h0.1M100 158h0.1M122 126h0.1")
  pen.restore()
  draw_legs(pen)
}

// She's lying down, with her legs folded.
fn draw_legs(pen: Pen) {
  stroke(pen, "#a5a1c6", 2.5, "M-30 196C6 196 18 222 6 240 M118 226Q124 238 140 238")
  stroke(pen, "#a5a1c6", 25.0, "M-44 251H44 M128 249H196")
  stroke(pen, "#e6dfe2", 21.0, "M-48 251H44 M124 249H196")
  fill(pen, "#3d3357", "M42 239h12q12 8 12 24h-24Z M194 237h12q12 8 12 24h-24Z")
}

// Her dark patches are pieces of the night sky. The stars are spread over a box around `patches`.
fn draw_night(pen: Pen, patches: Str, corner: Vector, size: Vector, seconds: F64) {
  pen.save()
  pen.clip(Path2D(patches))
  pen.fill_style = shading(pen, corner.y, corner.y + size.y, ["#3a3494", "#4b2f8f", "#8a3f9c"])
  pen.fill_rect(corner.x, corner.y, size.x, size.y)
  for star in 0..(size.x / 4.0).to_int_clamped() {
    twinkle = 0.8 + 0.4 * (seconds * 2.0 + F64(star)).sin()
    disc(pen, "#fff3c8", corner + size.times(vector(jitter(star, 6), jitter(star, 7))), twinkle)
  }

  pen.restore()
}

fn draw_horn_and_ear(pen: Pen, mood: Mood, seconds: F64) {
  pen.fill_style = shading(pen, -210.0, -140.0, ["#fff3c4", "#e2a33c"])
  pen.fill(Path2D("M26 -154C56 -160 70 -176 62 -208C94 -182 84 -144 44 -134Z"))
  pen.save()
  pen.translate(50, -122)
  pen.rotate(match mood {
    :content => 0.06 * (seconds * 2.1).sin()
    :worried => 0.45
    :stuck => -0.35
  })

  fill(pen, "#e9e2e0", "M-6 -8C16 -24 48 -18 64 2C46 24 12 24 -6 12Z")
  fill(pen, "#f0a5ae", "M8 0C22 -11 40 -8 52 2C38 14 20 13 8 6Z")
  pen.restore()
}

fn draw_face(pen: Pen, seconds: F64) {
  skull = "M-46 -40C-48 -76 -64 -104 -55 -134C-44 -166 44 -166 55 -134C64 -104 48 -76 46 -40Z"
  stroke(pen, "rgb(70 60 120 / 0.22)", 6.0, skull)
  fill(pen, hide, skull)
  pen.save()
  pen.clip(Path2D(skull))
  draw_night(
    pen,
    "M70 -160H24C4 -136 4 -104 12 -86C20 -68 48 -72 70 -60Z",
    vector(0.0, -160.0),
    vector(70.0, 100.0),
    seconds,
  )
  pen.restore()
  fill(
    pen,
    "#e9b44c",
    "M-28 -150C-26 -168 -10 -168 -6 -176C2 -166 26 -174 29 -150Q22 -150 18 -136Q8 -146 0 -130Q-8 -146 -20 -136Q-20 -148 -28 -150Z",
  )
}

fn draw_eye(pen: Pen, side: F64, gaze: Vector, mood: Mood, seconds: F64) {
  at = vector(29.0 * side, -99.0)
  lashes = if side > 0.0 { "#f3e6ff" } else { ink }
  if mood == :content and seconds.floor_mod(4.3) > 4.15 {
    stroke(pen, lashes, 3.0, "M{at.x - 12.0} -99q12 9 24 0")
    return
  }

  disc(pen, ink, at, if mood == :stuck { 17.5 } else { 14.5 })
  disc(pen, "#fff", at + vector(0.0, 0.7), if mood == :stuck { 16.0 } else { 13.0 })
  disc(pen, ink, at + gaze * 3.5, if mood == :content { 9.5 } else { 5.5 })
  disc(pen, "#fff", at + gaze * 3.5 - vector(2.5, 3.0), if mood == :content { 3.0 } else { 1.5 })
  stroke(
    pen,
    lashes,
    2.2,
    "M{41.0 * side} -106l{7.0 * side} -4 M{37.0 * side} -110l{5.0 * side} -6",
  )
  if mood != :content {
    stroke(pen, lashes, 3.5, "M{17.0 * side} -127L{39.0 * side} -120")
  }
}

// Draws Búri in his own coordinates, in which he stands upright.
import browser
import ../rules/god { Part, outline }
import ../rules/grid { vector }
import ./brush { Pen, disc, fill, glow, mirrored, polygons, shading, stroke, trace }

const gold = "#ffd166"
const hair_line = "rgb(150 70 20 / 0.5)"
const ink = "#4a2418"

// Moves the pen from the world's coordinates to his.
pub fn lay_down(pen: Pen) {
  pen.translate(god.crown.x, god.crown.y)
  pen.rotate(god.tilt)
}

// Moves the pen from his coordinates to the world's.
pub fn stand_up(pen: Pen) {
  pen.rotate(-god.tilt)
  pen.translate(-god.crown.x, -god.crown.y)
}

pub fn draw(pen: Pen, is_awake: Bool = false) {
  draw_part(
    pen,
    :legs,
    450.0,
    610.0,
    ["#2c4a3e", "#4f7d5f"],
    () => mirrored(pen, () => draw_leg(pen)),
  )
  draw_part(pen, :body, 170.0, 460.0, ["#d9453f", "#9c2537"], () => draw_tunic(pen))
  draw_part(
    pen,
    :hair,
    0.0,
    185.0,
    ["#ffd86e", "#e2832b"],
    () => mirrored(pen, () => draw_locks(pen)),
  )
  draw_part(pen, :face, 40.0, 160.0, ["#ffdcbc", "#f0b08c"], () => draw_face(pen, is_awake))
  draw_part(pen, :beard, 110.0, 300.0, ["#ffcf62", "#ee9332"], () => draw_beard(pen))
  draw_mouth(pen, is_awake)
}

// The details are clipped, so he covers just the shape that the rules measure.
fn draw_part(pen: Pen, part: Part, top: F64, bottom: F64, colors: [Str], details: fn()) {
  shape = polygons([outline(part)])
  pen.fill_style = shading(pen, top, bottom, colors)
  pen.fill(shape)
  pen.save()
  pen.clip(shape)
  details()
  pen.restore()
  trace(pen, "rgb(74 30 20 / 0.7)", 2.0, shape)
}

fn draw_leg(pen: Pen) {
  stroke(
    pen,
    "#e8dcb8",
    3.5,
    "M8 490L76 506L10 522L70 540L12 552 M76 488L8 506L74 522L10 540L62 554",
  )
  fill(pen, "#6e4126", "M0 560H100V612H0Z")
  stroke(pen, "#f1e7d0", 11.0, "M10 560H64")
  stroke(pen, "#3d2216", 7.0, "M10 607H90")
}

fn draw_tunic(pen: Pen) {
  mirrored(pen, () => {
    stroke(pen, "rgb(80 10 30 / 0.35)", 2.5, "M20 378L24 424 M52 378L62 422")
    stroke(pen, gold, 22.0, "M0 448Q50 448 100 434")
    stroke(
      pen,
      "#9c2537",
      2.5,
      "M0 442L10 454L20 441L31 452L40 439L52 450L60 436L72 446L80 432L92 442",
    )
    stroke(pen, "#55301d", 20.0, "M0 366Q50 366 90 360")
    draw_arm(pen)
  })

  disc(pen, gold, vector(0.0, 366.0), 17.0)

  // The buckle has the rune that his name begins with.
  stroke(pen, "#7a4416", 2.2, "M-4 356V376L6 371L-3 366L6 361Z")
}

fn draw_arm(pen: Pen) {
  sleeve = "M70 180C70 230 74 270 74 290L40 298L42 334C70 346 130 350 130 320V180Z"
  stroke(pen, "rgb(80 10 30 / 0.55)", 5.0, sleeve)
  fill(pen, "#dd5347", sleeve)
  stroke(pen, gold, 7.0, "M76 252Q94 258 116 248")
  fill(pen, "#f6c19c", "M44 300C24 296 2 304 2 320C2 338 26 338 44 332Z")
  stroke(pen, "#c4825f", 1.6, "M5 313L22 311 M3 321H22 M6 329L22 329")
  stroke(pen, gold, 9.0, "M46 300L48 333")
  disc(pen, gold, vector(72.0, 202.0), 12.0)
  disc(pen, "#2fb5b0", vector(72.0, 202.0), 5.5)
}

fn draw_locks(pen: Pen) {
  stroke(
    pen,
    hair_line,
    2.0,
    "M2 42Q4 20 12 6 M18 46Q28 24 44 10 M36 56Q50 38 72 34 M48 76Q66 64 88 72 M52 98Q74 98 94 118 M54 120Q78 134 88 166 M56 146Q68 158 68 178",
  )
}

fn draw_face(pen: Pen, is_awake: Bool) {
  mirrored(pen, () => {
    glow(pen, "240 100 90", 0.55, vector(31.0, 110.0), 19.0)
    if is_awake {
      fill(pen, "#fff", "M10 93Q22 78 35 92Q23 102 10 93Z")
      disc(pen, "#2a7fd0", vector(22.0, 91.0), 5.5)
      disc(pen, ink, vector(22.0, 91.0), 2.6)
    }

    stroke(pen, ink, 2.4, if is_awake { "M10 93Q22 78 35 92" } else { "M11 91Q22 101 35 91" })
    stroke(pen, "#d9822b", 5.5, if is_awake { "M10 76Q24 68 38 76" } else { "M10 80Q24 74 38 81" })
  })

  stroke(pen, "#c98a1e", 9.0, "M-52 66Q0 50 52 66")
  stroke(pen, "#ffe9a3", 4.0, "M-52 66Q0 50 52 66")
  fill(pen, "#2fb5b0", "M0 48L8 58L0 68L-8 58Z")
}

fn draw_beard(pen: Pen) {
  mirrored(
    pen,
    () => stroke(
      pen,
      hair_line,
      2.0,
      "M46 140Q48 186 20 222 M30 164Q30 196 12 224 M10 166Q12 196 4 222 M16 246L-6 262 M14 264L-6 280",
    ),
  )
  stroke(pen, "#2fb5b0", 9.0, "M-30 235H30")
}

fn draw_mouth(pen: Pen, is_awake: Bool) {
  fill(
    pen,
    "#7d2a2e",
    if is_awake { "M-17 136C-15 164 15 164 17 136Z" } else { "M-7 138C-8 153 8 153 7 138Z" },
  )
  mirrored(pen, () => {
    whisker = "M0 124C16 114 28 136 52 128C44 152 14 146 0 136Z"
    stroke(pen, hair_line, 3.0, whisker)
    fill(pen, "#ffe08a", whisker)
  })

  fill(pen, "#f2ab86", "M-4 96C-6 110 -14 114 -11 121C-6 129 6 129 11 121C14 114 6 110 4 96Z")
}

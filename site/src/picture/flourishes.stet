// Small moving things that are only for show. Each is worked out from the time, and has no state.
import browser
import math { pi, tau }
import ../rules/god
import ../rules/grid { Vector, vector }
import ../rules/world { World, puff_ticks }
import ./brush { Pen, disc, fill, glow, jitter, stroke }
import ./god_picture

// Chips fly from the ice that's being licked, and from salt they're golden.
pub fn draw_chips(pen: Pen, world: World, seconds: F64) {
  for id in world.licked {
    age = (seconds * 2.5 + jitter(id, 0)).floor_mod(1.0)
    flight = vector(jitter(id, 1) - 0.5, jitter(id, 2) - 0.7) * 46.0 * age
    color = if world.glacier.cells[id].is_old_salt() { "#ffd166" } else { "#fff" }
    disc(pen, color, grid.center(id).pixels() + flight, 2.8 * (1.0 - age))
  }
}

// Snow spreads from where each crumb was, and fades. If `is_still`, it only fades.
pub fn draw_puffs(pen: Pen, world: World, is_still: Bool) {
  for puff in world.puffs {
    age = F64(world.ticks - puff.tick) / F64(puff_ticks)
    spread = if is_still { 0.5 } else { age.sqrt() }
    middle = grid.center(puff.cell).pixels()
    glow(pen, "255 255 255", 0.8 * (1.0 - age), middle, 8.0 + 12.0 * spread)
    for flake in 0..5 {
      angle = (F64(flake) + jitter(puff.cell, flake)) * tau / 5.0
      flight = vector(angle.cos(), angle.sin()) * (8.0 + 16.0 * jitter(flake, puff.cell)) * spread
      disc(pen, "rgb(255 255 255 / {(1.0 - age).to_fixed(2)})", middle + flight, 1.5)
    }
  }
}

pub fn draw_snores(pen: Pen, seconds: F64) {
  for snore in 0..3 {
    age = (seconds / 4.0 + F64(snore) / 3.0).floor_mod(1.0)
    at = god.to_world(vector(25.0 + 100.0 * age, 140.0 + 8.0 * (age * tau).sin()))
    size = 7.0 + 9.0 * age
    stroke(
      pen,
      "rgb(255 255 255 / {(age * pi).sin().to_fixed(2)})",
      2.4,
      "M{at.x} {at.y}h{size}l{-size} {size}h{size}",
    )
  }
}

// Rings show a new player where to press.
pub fn draw_invitation(pen: Pen, at: Vector, seconds: F64) {
  age = (seconds * 0.8).floor_mod(1.0)
  disc(pen, "rgb(255 255 255 / {0.7 * (1.0 - age)})", at, 12.0 + 30.0 * age)
  disc(pen, "#fff", at, 12.0)
  disc(pen, "#fa5c7a", at, 9.0)
  stroke(pen, "rgb(10 12 34 / 0.85)", 38.0, "M{at.x - 46.0} {at.y}h-140")
  pen.font = "italic 24px Georgia, serif"
  pen.text_align = :center
  pen.fill_style = "#f8f1e4"
  pen.fill_text("Press and hold", at.x - 116.0, at.y + 8.0, 156)
}

// The god stands up out of his bed of ice, as `progress` goes from 0 to 1.
pub fn draw_rising(pen: Pen, progress: F64, seconds: F64) {
  risen = (1.0 - (progress * pi).cos()) / 2.0
  belt = vector(0.0, 366.0)
  at = god.to_world(belt).mix(vector(560.0, 490.0), risen)
  pen.save()
  pen.translate(at.x, at.y)
  pen.rotate(god.tilt * (1.0 - risen))
  pen.translate(0, -belt.y)
  draw_halo(pen, risen, seconds)
  god_picture.draw(pen, is_awake: true)
  pen.restore()
}

fn draw_halo(pen: Pen, size: F64, seconds: F64) {
  pen.save()
  pen.translate(0, 110)
  pen.scale(size, size)
  pen.rotate(seconds * 0.2)
  glow(pen, "255 214 120", 0.9, vector(0.0, 0.0), 340.0)
  for _ in 0..18 {
    fill(pen, "rgb(255 240 190 / 0.45)", "M-22 0L0 -290L22 0Z")
    pen.rotate(tau / 18.0)
  }

  pen.restore()
}

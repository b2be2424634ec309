import test_tabs { TestColor }
import ../helpers { color_at, is_blue, is_pink }
import ../rules/grid { vector }
import ../rules/terrain { Terrain }
import ../twin { Twin }

test "every temperature from the blue point down is plainly blue, and warm flesh is pink" {
  for temperature in freezing_point..=blue_point {
    color = color_of(temperature)
    expect color.z > 250.0 and color.x < 125.0 and color.y < 190.0
  }

  for temperature in 21_000..=blood_heat {
    expect color_of(temperature).x > 230.0 and color_of(temperature).z < 180.0
  }
}

// The page's color for a stretch, counted from the tip. It's read at the mouth's end, which the
// next stretch doesn't cover, and to the side that has no highlight.
fn drawn(twin: Twin, stretch: Int) -> TestColor {
  beads = twin.saga.world.tongue.beads.reversed()
  (own, behind) = (beads[stretch].pixels(), beads[stretch + 1].pixels())
  aside = (own - behind).normalize_or_zero().perpendicular() * 4.0
  at = own.mix(behind, 0.5) + aside * (if aside.dot(vector(2.5, -3.5)) < 0.0 { 1.0 } else { -1.0 })
  color_at(twin.tab, at.x, at.y)
}

fn is_white(color: TestColor) -> Bool { color.r > 220 and color.g > 220 and color.b > 220 }

fn expect_true_colors(twin: Twin) {
  world = twin.saga.world
  for stretch in 0..world.tongue.beads.size - 1 {
    color = drawn(twin, stretch)
    expect "rgb({color.r} {color.g} {color.b})" == css(color_of(world.flesh.temperatures[stretch]))
  }
}

test "each stretch has its own color, so the middle turns blue under a pink tip" with test_tabs {
  set_time_limit(120s)

  // The first lick tunnels through a cold pocket, so that the second gets its tip past while warm.
  var twin = Twin()
  twin.hold_at(560.0, 380.0)
  twin.play_frames(16)
  expect_true_colors(twin)
  twin.let_go()
  twin.play_frames(8)
  twin.hold_at(560.0, 380.0)
  twin.play_frames(16)
  expect_true_colors(twin)
  expect is_pink(drawn(twin, 0)) and is_blue(drawn(twin, 4)) and is_pink(drawn(twin, 10))

  // Then a white star, whose arms are 25 pixels long, marks each stretch that has stuck.
  twin.play_frames(8)
  beads = twin.saga.world.tongue.beads.reversed()
  var stuck = List<grid.Point>()
  for stretch, place in beads {
    if twin.saga.world.flesh.temperatures[stretch] == 0 { stuck.push(place) }
  }

  white = beads.filter(place => is_white(color_at(twin.tab, place.pixels().x, place.pixels().y)))
  expect not stuck.is_empty() and stuck.all(place => white.has(place))
  expect white.all(place => stuck.any(other => place.is_within(250, other)))
}

test "a blue stretch stands out against the cold pocket that it lies in" with test_tabs {
  set_time_limit(120s)
  var twin = Twin()
  heart = Terrain(1).cold_pockets[0].middle
  twin.hold_at(heart.x, heart.y)
  while twin.saga.world.flesh.temperatures[0] > blue_point { twin.play_frames(1) }
  warning = drawn(twin, 0)

  // This ring takes in the meltwater, the god and the ice. It has a gap where the tongue comes in.
  for step in 0..8 {
    angle = 0.6 * F64(step) - 1.6
    at = heart + vector(angle.cos(), angle.sin()) * 38.0
    ground = color_at(twin.tab, at.x, at.y)
    expect is_blue(warning) and warning.b > ground.b + 120 and ground.b < ground.g + 10
  }
}

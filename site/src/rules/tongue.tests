import ./carving { open_air }
import ./glacier { Cell }

fn at(x: grid.X, y: grid.Y) -> Point { Point { x, y } }

fn laid_along(places: [Point]) -> Tongue {
  var tongue = Tongue(places[0])
  for place in places[1..] { expect tongue.extend(place, open_air()) }
  tongue
}

test "the tongue comes right up to a wall, but not into it or over it" {
  wall = Glacier(id => Cell { ice: if id % grid.columns == 10 { 1 } else { 0 } })
  var tongue = Tongue(at(600, 500))
  expect tongue.extend(at(699, 500), wall)
  expect not tongue.shift(1, at(700, 500), wall)
  expect not tongue.extend(at(840, 500), wall)
  expect not tongue.extend(at(1000, 500), wall)
  expect tongue.beads == [at(600, 500), at(699, 500)]
}

test "a tongue that curls round can't cross itself" {
  var tongue = laid_along([
    at(500, 500), at(700, 500), at(900, 500), at(900, 700), at(900, 900), at(700, 900),
    at(650, 720),
  ])
  expect not tongue.extend(at(620, 560), open_air())
  expect not tongue.shift(6, at(700, 700), open_air())
  expect tongue.extend(at(460, 720), open_air())
}

test "two beads merge only if that leaves no gap" {
  var slack = laid_along([at(500, 500), at(620, 500), at(740, 500), at(860, 500)])
  expect slack.merge(1, at(680, 500), open_air())
  expect slack.beads == [at(500, 500), at(680, 500), at(860, 500)]

  var taut = laid_along([at(500, 500), at(700, 500), at(900, 500), at(1100, 500)])
  expect not taut.merge(1, at(800, 500), open_air())
}

test "the tongue has an end, and can't be swallowed" {
  var tongue = Tongue(at(0, 500))
  for i in 1..80 {
    expect tongue.extend(at(i * 110, 500), open_air()) == (i < 72)
  }

  for _ in 0..80 { tongue.shorten() }
  expect tongue.beads == [at(0, 500)]
}

test "the tip can't hop to the far side of its neighbor" {
  var tongue = laid_along([at(500, 500), at(500, 690)])
  expect not tongue.shift(1, at(690, 500), open_air())
  expect tongue.shift(1, at(560, 680), open_air())
}

test "a merge can't flip a loop to the far side of its ends" {
  var tongue = laid_along([at(500, 500), at(500, 700), at(690, 700), at(780, 530)])
  expect not tongue.merge(1, at(640, 400), open_air())
  expect tongue.merge(1, at(620, 620), open_air())
}

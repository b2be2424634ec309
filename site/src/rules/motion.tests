import ./carving { open_air }
import ./glacier { Cell }

const mouth = Point { x: 1000, y: 1000 }

fn led_through(targets: [(grid.X, grid.Y)]) -> Tongue {
  air = open_air()
  var tongue = Tongue(mouth)
  for (x, y) in targets {
    for _ in 0..120 { reach(edit tongue, Point { x, y }, air) }
  }

  tongue
}

test "the tip arrives at its target, and stays there" {
  expect led_through([(4000, 1000), (4000, 3000)]).tip() == Point { x: 4000, y: 3000 }
}

test "the tip backs up to a target that's behind it" {
  tongue = led_through([(5000, 1000), (2500, 1000)])
  expect tongue.tip().is_within(110, Point { x: 2500, y: 1000 })
  expect tongue.beads.all(place => place.x <= 2610)
}

test "a bend in the open pulls straight, and both ends stay put" {
  air = open_air()
  var tongue = led_through([(3000, 1000), (3000, 3000)])
  for tick in 0..1500 { slither(edit tongue, air, tick) }
  expect tongue.beads[0] == mouth and tongue.tip() == Point { x: 3000, y: 3000 }
  expect tongue.beads.all(place => (place.x - place.y).abs() < 500)
}

fn ticks_to_come_home(glacier: Glacier) -> Int {
  var tongue = led_through([(5000, 1000)]), ticks = 0
  while not tongue.is_home() {
    withdraw(edit tongue, glacier)
    ticks += 1
  }

  ticks
}

test "ice that has refrozen across the way home slows the return" {
  tongue = led_through([(5000, 1000)])
  plugged = Glacier(id => {
    is_plug = 15 <= id % grid.columns < 25 and not tongue.overlaps(id)
    if is_plug { Cell { ice: 40, has_refrozen: true } } else { Cell {} }
  })

  expect ticks_to_come_home(open_air()) < 60
  expect ticks_to_come_home(plugged) > 3 * ticks_to_come_home(open_air())
}

test "the tip backs out of a curl, to get to a target on the far side of its own body" {
  tongue = led_through([(4000, 1000), (4000, 1600), (2500, 2200), (2500, 300)])
  expect tongue.tip() == Point { x: 2500, y: 300 }
}

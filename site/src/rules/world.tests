import random
import ./glacier { Cell, Ground, rime_units }

const mouth = Point { x: 1000, y: 600 }

// A world with air down to y = 800, and below that whatever `cell_at` says.
fn world_of(cell_at: fn(Point) -> Cell) -> World {
  glacier = Glacier(id => if grid.center(id).y < 800 { Cell {} } else { cell_at(grid.center(id)) })
  World(glacier, mouth) else panic("the mouth is in the air")
}

fn rime() -> World { world_of(_ => Cell { ice: rime_units }) }

// It's open air, with a cold band across it.
fn cold_band() -> World {
  world_of(at => Cell { chill: if 2000 <= at.y < 2400 { 100 } else { 0 } })
}

fn World.hold(edit self, x: grid.X, y: grid.Y, ticks: Int) {
  for _ in 0..ticks { @tick(:reach(Point { x, y })) }
}

fn World.let_go(edit self, ticks: Int) {
  for _ in 0..ticks { @tick(:pull_back) }
}

test "salt gives way at least twice as fast as plain ice, and rock not at all" {
  var depths = List<Int>()
  for ground in Ground.all {
    var world = world_of(_ => Cell { ice: rime_units, ground })
    world.hold(1000, 7000, 60)
    depths.push(world.tongue.tip().y - 800)
  }

  expect depths[0] > 400 and depths[1] > 2 * depths[0] and depths[2] < 0
}

test "a pool that has refrozen is slower to lick through than the old ice" {
  var old_ice = rime(), new_ice = world_of(_ => Cell { ice: glacier.capacity, has_refrozen: true })
  old_ice.hold(1000, 7000, 180)
  new_ice.hold(1000, 7000, 180)
  (old_depth, new_depth) = (old_ice.tongue.tip().y - 800, new_ice.tongue.tip().y - 800)
  expect 0 < new_depth < old_depth * 3 / 4
}

fn ticks_to_melt(cell: Cell) -> Int {
  below_mouth = Point { x: 1000, y: 840 }
  var world = world_of(at => if at == below_mouth { cell } else { Cell {} })
  while world.glacier.is_solid(below_mouth.cell()) { world.hold(mouth.x, mouth.y, 1) }
  world.ticks
}

test "a shallow pool that has refrozen is no quicker to lick than the old ice" {
  expect ticks_to_melt(Cell { ice: 14, has_refrozen: true }) >= ticks_to_melt(Cell { ice: 12 })
}

test "refrozen ice takes as long in a vein as out of it, and only old salt is quick" {
  for ground in [Ground.plain, :salt] {
    times = [12, 20, 40].map(ice => ticks_to_melt(Cell { ice, ground, has_refrozen: true }))
    expect times == [12, 16, 26]
  }

  expect ticks_to_melt(Cell { ice: 12, ground: :salt }) == 2
  expect ticks_to_melt(Cell { ice: 12 }) == 12
}

test "refreezing never makes a cell quicker to lick, and nor does more ice" {
  for ground in [Ground.plain, :salt] {
    var times: List<Int> = [ticks_to_melt(Cell { ice: rime_units, ground })]
    for ice in rime_units..=glacier.capacity {
      times.push(ticks_to_melt(Cell { ice, ground, has_refrozen: true }))
    }

    expect times == times.sorted()
  }
}

test "the tongue sticks in the cold band and nowhere else, and then can't be moved" {
  var world = cold_band()
  while not world.flesh.is_stuck() { world.hold(1000, 4000, 1) }
  beads = copy world.tongue.beads
  for stretch, place in beads.reversed() {
    if world.flesh.temperatures[stretch] <= flesh.blue_point { expect 1900 <= place.y < 2500 }
  }

  world.let_go(20)
  world.hold(5000, 4000, 20)
  expect world.tongue.beads == beads
}

test "the cow breathes a stuck tongue free, and brings it home before it goes out again" {
  var world = cold_band()
  while not world.flesh.is_stuck() { world.hold(1000, 4000, 1) }
  stuck_at = world.ticks
  while world.is_breathing() { world.hold(1000, 4000, 1) }
  expect world.tongue.is_home() and not world.flesh.is_stuck()
  expect 60 < world.ticks - stuck_at < 240
}

test "pulling back at the first sign of blue saves the tongue, and her mouth warms it" {
  var world = cold_band()
  while world.flesh.coldest() > flesh.blue_point { world.hold(1000, 7000, 1) }
  for _ in 0..150 {
    world.let_go(1)
    expect not world.flesh.is_stuck()
  }

  expect world.flesh.coldest() == flesh.blood_heat
}

test "meltwater runs back to a dip in the tunnel, and refreezes around the tongue" {
  var world = rime()
  world.hold(2000, 2400, 170)
  world.hold(3200, 1400, 400)
  gripped = world.tongue.beads.filter(place => heat.is_gripped(place, world.glacier))
  expect not gripped.is_empty() and gripped.all(place => place.y > 1800)

  // Once the tongue has gone, the way is shut.
  world.let_go(900)
  expect world.tongue.is_home() and gripped.any(place => world.glacier.is_solid(place.cell()))
}

// Which side of the line from a to b a point is on.
fn side(a: Point, b: Point, point: Point) -> Int {
  ((b.x - a.x) * (point.y - a.y) - (b.y - a.y) * (point.x - a.x)).clamp(-1, 1)
}

// This looks at the line through the beads, and shares no geometry with the rules.
fn crosses_itself(beads: [Point]) -> Bool {
  for j in 1..beads.size {
    for i in 1..j - 1 {
      (a, b, c, d) = (beads[i - 1], beads[i], beads[j - 1], beads[j])
      if side(a, b, c) != side(a, b, d) and side(c, d, a) != side(c, d, b) { return true }
    }
  }

  false
}

test "wild scribbling keeps every rule" {
  for seed in 1..=6 {
    var rng = random.new(seed)
    var world =
      world_of(at => Cell { ice: rime_units, ground: if at.x < 1500 { :salt } else { :plain } })
    for _ in 0..100 {
      target = Point { x: rng.below(3000), y: rng.below(3000) }
      for _ in 0..rng.below(50) {
        world.tick(:reach(target))
        expect not crosses_itself(world.tongue.beads)
        expect world.tongue.beads.all(place => world.glacier.cells[place.cell()].ice == 0)
      }

      expect world.glacier.cells.sum(cell => cell.ice + cell.water) == 90 * 120 * 12
    }

    expect world.glacier.cells.any(cell => cell.has_refrozen)
  }
}

const picture_corner = 10 * grid.columns + 8

// Builds a world from a picture of what's below her mouth. # is old ice, s is old salt, which two
// licks clear, and R is rock. F is refrozen ice, and a digit is that many refrozen units.
//
// A lick at her mouth reaches the cells that are marked here:  ..xxxxx..
//                                                              ....x....
fn pictured(lines: [Str]) -> World {
  world_of(at => {
    match lines.get(at.y / 80 - 10)?.bytes.get(at.x / 80 - 8) else '.' {
      '#' => Cell { ice: 12 }
      's' => Cell { ice: 12, ground: :salt }
      'R' => Cell { ground: :rock }
      'F' => Cell { ice: 12, has_refrozen: true }
      digit => Cell { ice: digit.to_digit(10) else 0, has_refrozen: digit.is_digit() }
    }
  })
}

fn World.lick_at_mouth(edit self, ticks: Int) { @hold(mouth.x, mouth.y, ticks) }

fn World.icy_cells(self) -> Int { @glacier.cells.count(cell => cell.ice > 0) }

fn World.ice_at(self, across: Int, down: Int) -> Int {
  @glacier.cells[picture_corner + down * grid.columns + across].ice
}

test "a block of 2 by 4 turns to water on the tick that its neck is cleared" {
  var world = pictured([
    "R#s####",
    "...####",
  ])
  world.lick_at_mouth(1)
  expect world.icy_cells() == 10 and world.ice_at(6, 1) == 12
  world.lick_at_mouth(1)
  expect world.icy_cells() == 1 and world.ice_at(1, 0) == 12
  expect world.glacier.cells.sum(cell => Int(cell.water)) == 9 * 12

  block = [3, 4, 5, 6, 123, 124, 125, 126].map(offset => picture_corner + offset)
  expect world.puffs.map(puff => Int(puff.cell)).sorted() == block
  world.let_go(59)
  expect world.puffs.is_empty()
}

test "a block of 3 by 3 hangs until a later lick clears one of its corners" {
  var world = pictured([
    "R#sssss###",
    ".......###",
    ".......###",
  ])
  world.lick_at_mouth(60)
  world.let_go(60)
  expect world.icy_cells() == 1 + 9

  // From here the tip reaches only the block's top left corner.
  while world.ice_at(7, 0) > 0 {
    expect world.icy_cells() == 1 + 9
    world.hold(1040, 600, 1)
  }

  expect world.icy_cells() == 1
}

test "three cells stay if a boulder shares a side with one, and go if it's only at a corner" {
  for (below, left) in [(".........R", 3), ("..........R", 0)] {
    var world = pictured(["......s###", below])
    world.lick_at_mouth(2)
    expect world.icy_cells() == left
    world.lick_at_mouth(60)
    expect world.icy_cells() == left
  }
}

test "two pieces of five that meet only at a corner both go" {
  var world = pictured([
    "...sss...",
    "..##.#...",
    "..##.#...",
    "...#.#...",
    "....##...",
  ])
  world.lick_at_mouth(1)
  expect world.icy_cells() == 3 + 10
  world.lick_at_mouth(1)
  expect world.icy_cells() == 0
}

test "a crumb stays while it's only thinned, or while a lick clears cells that aren't beside it" {
  var world = pictured(["..s...##"])
  world.lick_at_mouth(11)
  expect world.icy_cells() == 2
  world.let_go(600)
  expect (world.ice_at(6, 0), world.ice_at(7, 0)) == (1, 12)
  world.lick_at_mouth(1)
  expect world.icy_cells() == 0
}

test "a piece is judged once the whole lick is over" {
  // Neither neck alone would cut it loose.
  var world = pictured([
    "R#s###s#R",
    "...###...",
  ])
  world.lick_at_mouth(2)
  expect world.icy_cells() == 2
}

test "a crumb's old ice goes, but its refrozen ice is never quicker than a unit a tick" {
  var world = pictured([
    "....s3.",
    "....F#F",
    "....#1#",
  ])
  world.lick_at_mouth(2)
  expect world.icy_cells() == 3 and world.puffs.size == 4
  expect (world.ice_at(5, 0), world.ice_at(4, 1), world.ice_at(6, 1)) == (1, 10, 12)
}

test "refrozen cells count toward a piece's size, and join it to rock" {
  for line in ["......s####FFFFF", "......s##FR"] {
    var world = pictured([line])
    before = world.icy_cells()
    world.lick_at_mouth(2)
    expect world.icy_cells() == before - 1
  }
}

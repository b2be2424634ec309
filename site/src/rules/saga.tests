import ./carving { carved, cell_at, is_among, opened }
import ./designs { GlacierNumber }
import ./flesh
import ./glacier { Cell }
import ./grid { Point }
import ./player { Player, played }
import ./snapshot { Snapshot }
import ./terrain { Terrain }

fn new_saga(number: GlacierNumber) -> Saga { Saga(Terrain(number).world()) }

const at_his_face = Intent.reach(Point { x: 3400, y: 4100 })

test "the day waits for the first lick, and then lasts 40 seconds" {
  var saga = new_saga(1)
  for _ in 0..100 { saga.tick(:pull_back) }
  expect saga.phase == :dawn
  for _ in 0..2400 { saga.tick(at_his_face) }
  expect saga.phase == :daylight(1) and saga.portraits.is_empty()
  saga.tick(at_his_face)
  expect saga.portraits.map(it => it.percent) == [god.percent_showing(saga.world.glacier)]
}

test "a night frees a stuck tongue and freezes the pools, and can't be slept twice" {
  var saga = new_saga(1)
  saga.tick(at_his_face)
  while saga.daylight_ticks_left() > 600 { saga.tick(:pull_back) }
  while saga.phase != :night { saga.tick(:reach(Point { x: 8200, y: 5600 })) }
  expect saga.world.is_breathing() and saga.world.glacier.cells.any(cell => cell.water >= 12)

  saga.sleep()
  saga.sleep()
  expect saga.day == 2 and saga.phase == :dawn
  expect saga.world.tongue.is_home() and saga.world.flesh.coldest() == flesh.blood_heat

  // A film of 11 units is too thin to freeze, and a ripple can add one to it for a tick.
  expect saga.world.glacier.cells.all(cell => cell.water <= 12)
}

// A flooded channel through rock, which runs right from the mouth and then down to a cold pocket.
fn long_channel(at: Point) -> Cell {
  is_open = 1800 < at.y < 2600 or (at.x > 8800 and at.y > 1800)
  if not is_open { return Cell { ground: :rock } }
  Cell { water: 40, chill: if at.y > 7000 { 100 } else { 0 } }
}

test "her breath needs under half a minute for a long tongue that's stuck and iced in" {
  var far =
    World(Glacier(id => long_channel(grid.center(id))), mouth) else panic("the mouth is open")
  while not far.flesh.is_stuck() {
    far.tick(:reach(Point { x: 9200, y: if far.tongue.tip().x < 9000 { 2200 } else { 7800 } }))
  }

  expect far.tongue.beads.size >= 65
  for _ in 0..30 * ticks_per_second { far.tick(:pull_back) }
  expect far.tongue.is_home() and far.flesh.coldest() == flesh.blood_heat
}

test "there are three days and no more" {
  var saga = new_saga(1)
  for _ in 0..4 {
    saga.sleep()
    saga.tick(at_his_face)
    while saga.phase != :night { saga.tick(:pull_back) }
  }

  expect saga.is_over() and not saga.is_god_awake()
  expect saga.portraits.map(it => (it.day, it.percent)) == [(1, 0), (2, 0), (3, 0)]
}

test "pulling back in time uncovers more than getting stuck does" {
  careful = played(1, Player {}, 1).portraits[0]
  reckless = played(1, Player { heeds_blue: false }, 1).portraits[0]
  expect careful.percent > reckless.percent + 10
}

test "the time is the daylight of all the days, rounded up to a tenth of a second" {
  var saga = new_saga(1), times = List<Int>()
  for _ in 0..9 {
    saga.tick(at_his_face)
    times.push(saga.tenths())
  }

  expect times == [0, 1, 1, 1, 1, 1, 1, 2, 2]
  for day in 1..=3 {
    while saga.portraits.size < day { saga.tick(at_his_face) }
    while saga.phase != :night {
      saga.tick(:pull_back)
      expect saga.tenths() == 400 * day
    }

    saga.sleep()
    expect saga.tenths() == 400 * day
  }
}

const into_the_cold = Intent.reach(Point { x: 4850, y: 3410 })

fn frozen_stretches(saga: Saga) -> Int { saga.world.flesh.temperatures.count(it => it == 0) }

test "a freeze counts once until the tongue is home, however many stretches stick" {
  var saga = new_saga(1)
  for freezes in 1..=2 {
    while frozen_stretches(saga) == 0 {
      expect saga.freezes == freezes - 1
      saga.tick(into_the_cold)
    }

    var most_frozen = 0
    while not saga.world.tongue.is_home() {
      most_frozen = max(most_frozen, frozen_stretches(saga))
      saga.tick(into_the_cold)
      expect saga.freezes == freezes
    }

    expect most_frozen >= 2
  }
}

test "a freeze counts on the last tick of daylight, and not on the first of dusk" {
  // The cold is the same everywhere, so the tip sticks after 307 ticks even if it's coming home.
  for (ticks_out, freezes) in [(307, 1), (306, 0)] {
    var saga = Saga(World(Glacier(id => cold_air(id)), mouth) else panic("the mouth is open"))
    saga.tick(at_his_face)
    while saga.daylight_ticks_left() > ticks_out { saga.tick(:pull_back) }
    for _ in 0..307 { saga.tick(:reach(Point { x: 8000, y: 1000 })) }
    expect frozen_stretches(saga) == 1 and saga.freezes == freezes
  }
}

fn cold_air(id: grid.CellId) -> Cell {
  Cell { chill: 100, ice: if grid.center(id).y > 2600 { 12 } else { 0 } }
}

test "a crumb that hid the last three cells wakes him on the tick that it's cut loose" {
  // The crumb is the top of his hair. It hangs from the end of a ledge that's just above him.
  crumb = god.patches.map(patch => patch.cell).filter(id => id % grid.columns == 36)[..3].list()
  neck = crumb[0] - grid.columns
  row = neck / grid.columns
  needed = (9 * god.patches.size).ceil_div(10)
  bare = god.patches.map(patch => patch.cell).filter(id => not crumb.has(id))[..needed - 3].list()
  var saga = opened(carved(1, id => {
    if god.lies_behind(id) { return bare.has(id) }
    is_among(id, 30, 0, 42, row + 5) and not is_among(id, 30, row, 36, row)
  }))

  saga.sleep()
  expect not god.lies_behind(neck) and saga.percent_showing() == 89
  while saga.world.glacier.is_solid(neck) {
    expect saga.portraits.size == 1 and crumb.all(id => saga.world.glacier.cells[id].ice == 12)
    saga.tick(:reach(Point { x: grid.center(neck).x, y: grid.center(neck).y - 315 }))
  }

  expect saga.phase is :dusk(_) and saga.is_god_awake() and saga.portraits[1].percent == 90
  expect crumb.all(id => saga.portraits[1].glacier.cells[id].ice == 0)

  while saga.phase != :night { saga.tick(:pull_back) }
  expect saga.world.puffs.is_empty() and opened(Snapshot(1, saga)).portraits == saga.portraits
}

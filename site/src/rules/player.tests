// A simple player, for tests that need a whole game.
import ./designs { GlacierNumber }
import ./flesh { blood_heat, degree }
import ./god
import ./grid { Point, Vector, vector }
import ./motion
import ./saga { Saga }
import ./terrain { Circle, Terrain }
import ./world { Intent, World }

// It digs to each of `drains`, and then licks the nearest ice that hides the god.
pub data Player {
  drains: List<Circle> = [],
  heeds_blue: Bool = true,
  lets_go_at_degrees: Int = 9,
  // It goes by these each time that it sets out, so as not to run into a boulder.
  way_in: List<Vector> = [],
  steps_in: Size = 0,
  is_resting: Bool = false,
  last_busy_tick: Int = 0,
}

pub fn Player.decide(edit self, world: World) -> Intent {
  if @is_resting or not world.licked.is_empty() { @last_busy_tick = world.ticks }
  if world.flesh.coldest() == blood_heat { @is_resting = false }
  if @heeds_blue and world.flesh.coldest() <= @lets_go_at_degrees * degree { @is_resting = true }
  if world.ticks - @last_busy_tick > 150 { @is_resting = true }
  if @is_resting { return :pull_back }

  tip = world.tongue.tip().pixels()
  if world.tongue.is_home() { @steps_in = 0 }
  if @way_in.get(@steps_in) is some(step) {
    if (step - tip).length() <= 30.0 { @steps_in += 1 }
    return :reach(Point.near(step))
  }

  @drains.retain(drain => (drain.middle - tip).length() > 30.0)
  if @drains.first() is some(drain) { return :reach(Point.near(drain.middle)) }

  ahead = Point.near(tip + motion.heading(world.tongue) * 20.0)
  hidden = god.patches.filter(patch => world.glacier.is_solid(patch.cell))
  nearest =
    hidden.min_by(patch => grid.center(patch.cell).distance_squared(ahead)) else return :pull_back
  :reach(grid.center(nearest.cell))
}

// A player who loses, and never freezes. It lets go as soon as the tongue has cooled by a degree.
pub fn loser() -> Player { Player { lets_go_at_degrees: 37 } }

// A player who wins under par and never freezes. These were picked from the best of many random
// routes. Any change to how ice melts sends them another way, and they have to be found again.
pub table champion(number: GlacierNumber) -> Player {
  1    => route(10, [(370, 250)], [(410, 460), (240, 560), (420, 560), (330, 420), (640, 690)])
  2    => route(8, [(310, 300)], [(320, 600), (540, 510), (680, 680)])
  3    => route(9, [(310, 260)], [(270, 580), (500, 490), (590, 660)])
  4    => route(7, [(300, 370)], [(650, 440), (550, 670)])
  5    => route(7, [(270, 360)], [(510, 530), (350, 660), (590, 460), (670, 650)])
  6    => route(8, [(340, 370)], [(450, 470), (240, 590), (540, 410), (590, 680)])
  7    => route(9, [(670, 210), (650, 380)], [(590, 650), (360, 640)])
  8    => route(9, [(580, 210), (560, 400)], [(590, 440), (690, 680)])
  else => route(12, [(640, 210), (580, 380)], [(450, 410), (580, 680)])
}

fn route(lets_go_at_degrees: Int, way_in: [(Int, Int)], drains: [(Int, Int)]) -> Player {
  Player {
    lets_go_at_degrees,
    way_in: way_in.map(((x, y)) => vector(F64(x), F64(y))),
    drains: drains.map(((x, y)) => Circle { middle: vector(F64(x), F64(y)), radius: 0.0 }),
  }
}

// The game on its evening after so many days.
pub fn played(number: GlacierNumber, take player: Player, days: Int) -> Saga {
  var saga = Saga(Terrain(number).world())
  for _ in 0..days {
    saga.sleep()
    while saga.phase != :night { saga.tick(player.decide(saga.world)) }
  }

  saga
}

// The first evening of glacier 1, with 89% of him showing and no freeze. The player lets go just
// before he would wake.
pub fn nearly_free() -> Saga {
  var saga = Saga(Terrain(1).world()), player = champion(1)
  while saga.phase != :night {
    saga.tick(if saga.world.ticks < 2310 { player.decide(saga.world) } else { :pull_back })
  }

  saga
}

// A lick at this place then wakes him in so many ticks. A page test can start one only every 15
// ticks, so there are two: to end on a multiple of 15, and on the tick after.
pub fn last_lick(ending_tick: Int) -> (Vector, Int) {
  if ending_tick % 15 == 0 { (vector(700.0, 550.0), 106) } else { (vector(700.0, 540.0), 107) }
}

// That game's winning evening, if he's woken after so many ticks of daylight in all.
pub fn woken_after(ticks: Int) -> Saga {
  (place, lick_ticks) = last_lick(ticks)
  var saga = nearly_free(), used = 2400
  while not saga.is_over() {
    saga.sleep()
    is_licking = saga.phase == :dawn or used >= ticks - lick_ticks
    if saga.phase is :daylight(_) { used += 1 }
    saga.tick(if is_licking { :reach(Point.near(place)) } else { :pull_back })
  }

  expect used == ticks
  saga
}

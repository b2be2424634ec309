import ./grid
import ./player { Player, champion, played }
import ./record
import ./terrain { Terrain }

test "all three stars can be won on each glacier, in one game, and each takes longer" {
  set_time_limit(120s)
  var previous = 0
  for number in 1..=9 {
    saga = played(number, champion(number), 3)
    expect saga.is_god_awake() and saga.is_over()
    expect saga.portraits.count(portrait => portrait.percent >= 90) == 1
    expect saga.freezes == 0 and saga.tenths() <= 10 * design(number).par_seconds
    expect record.earned(number, saga)?.stars() == 3
    expect saga.tenths() > previous
    previous = saga.tenths()
  }
}

test "a player who drains but ignores blue wins the first glacier, and loses the last three" {
  set_time_limit(120s)
  for number in [1, 7, 8, 9] {
    // It knows the way in, and drains by the winning route or straight to each hollow.
    for drains in [champion(number).drains, Terrain(number).hollows] {
      saga = played(number, Player { ..champion(number), drains, heeds_blue: false }, 3)
      expect saga.percent_showing() > 50 and saga.is_god_awake() == (number == 1)
    }
  }
}

test "a boulder never melts or takes in water, and a tongue that's driven at it stays out" {
  set_time_limit(120s)
  for number in 3..=9 {
    terrain = Terrain(number)
    untouched = terrain.world().glacier
    var world = terrain.world(), nearest = 1000.0
    for boulder in terrain.boulders {
      world.rest()
      for _ in 0..400 {
        world.tick(:reach(grid.Point.near(boulder.middle)))
        for bead in world.tongue.beads {
          nearest = min(nearest, (bead.pixels() - boulder.middle).length() - boulder.radius)
        }
      }
    }

    // A bead's radius is 10 pixels, and a boulder's cells follow its rim to within half of one.
    expect 6.0 < nearest < 15.0
    expect world.glacier.units() == untouched.units()
    for id, cell in untouched.cells {
      if cell.ground == :rock { expect world.glacier.cells[id] == cell }
    }
  }
}

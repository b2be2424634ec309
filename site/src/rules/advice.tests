import ./designs { GlacierNumber }
import ./grid { Point, vector }
import ./player { champion }
import ./terrain { Terrain }
import ./world { Intent }

test "the blue warning cuts short a hint of a tenth of a second, and freezing fast follows at once" {
  into_pocket = Intent.reach(Point.near(Terrain(1).cold_pockets[0].middle))
  var saga = Saga(Terrain(1).world()), ticks_to_blue = 0
  while saga.world.flesh.coldest() > 12 * degree {
    saga.tick(into_pocket)
    ticks_to_blue += 1
  }

  saga = Saga(Terrain(1).world())
  for _ in 0..ticks_to_blue - 6 { saga.tick(into_pocket) }
  var advice = Advice()
  for _ in 0..6 {
    advice.follow(saga)
    expect advice.hint == :cold_pocket
    saga.tick(into_pocket)
  }

  while not saga.world.flesh.is_stuck() {
    advice.follow(saga)
    expect advice.hint == :blue
    saga.tick(into_pocket)
  }

  advice.follow(saga)
  expect advice.hint == :frozen
}

test "a player who holds from the first lick is never told to press, on any glacier" {
  number: GlacierNumber = each(1..=9)
  var saga = Saga(Terrain(number).world()), advice = Advice(), player = champion(number)
  for _ in 0..90 {
    saga.tick(player.decide(saga.world))
    advice.follow(saga)
    expect saga.phase is :daylight(_) and advice.hint != :home
  }
}

test "after a tap, the first hint gives way a second later" {
  var saga = Saga(Terrain(1).world()), advice = Advice()
  saga.tick(:reach(Point.near(vector(500.0, 200.0))))
  for _ in 0..60 {
    advice.follow(saga)
    expect advice.hint == :salt
    saga.tick(:pull_back)
  }

  advice.follow(saga)
  expect advice.hint == :home
}

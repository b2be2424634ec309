import ./player { loser, played, woken_after }
import ./snapshot { Snapshot }
import ./terrain { Terrain }

test "a win exactly at par has its star, and one tick later it hasn't" {
  expect earned(1, woken_after(3600)) == Record { tenths: 600, never_froze: true, met_par: true }
  expect earned(1, woken_after(3601)) == Record { tenths: 601, never_froze: true, met_par: false }
  expect earned(1, woken_after(7200)) == Record { tenths: 1200, never_froze: true, met_par: false }
}

test "a freeze costs its star, and so does not knowing" {
  win = Snapshot(1, woken_after(3300))
  for freezes in [some(1), none] {
    saga =
      Snapshot { ..win, freezes }.open(Terrain(1).world().glacier) else panic("it's a real game")
    expect earned(1, saga) == Record { tenths: 550, never_froze: false, met_par: true }
  }
}

test "no other evening earns anything, even with no freeze" {
  for days in 1..=3 {
    saga = played(1, loser(), days)
    expect saga.freezes == 0 and earned(1, saga) is none
  }
}

test "ten seconds are 600 ticks, at any frame rate from 4 a second up" {
  for rate in 4..=360 {
    var pace = Pace(), ticks = 0
    for _ in 0..10 * rate { ticks += pace.ticks_for(1.0 / F64(rate)) }
    expect ticks == 600
  }
}

test "a long gap counts as a quarter of a second, and the rest is never made up" {
  var pace = Pace()
  expect pace.ticks_for(3600.0) == 15
  for _ in 0..100 { expect pace.ticks_for(1.0 / 60.0) == 1 }
}

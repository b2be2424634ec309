test "one stretch can freeze while the rest stay warm" {
  var flesh = Flesh()
  gains = List.filled_by(max_beads, stretch => if stretch == 2 { -100 } else { 50 })
  for _ in 0..379 { flesh.exchange_heat(gains) }
  expect flesh.coldest() == 100 and not flesh.is_stuck()
  flesh.exchange_heat(gains)
  expect flesh.temperatures[..4] == [38_000, 38_000, 0, 38_000] and flesh.is_stuck()
}

test "the worst cold still leaves a second and a half of blue" {
  var flesh = Flesh(), blue_ticks = 0
  while not flesh.is_stuck() {
    if flesh.coldest() <= blue_point { blue_ticks += 1 }
    flesh.exchange_heat(List.filled(max_beads, -1_000_000))
  }

  expect blue_ticks == 93
}

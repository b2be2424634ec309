import test_tabs
import ../helpers { color_at }
import ../rules/carving { carved, is_among }
import ../rules/flesh { blue_point }
import ../twin { Twin }

with test_tabs

// On glacier 6 he's bare from his head to just below his belt, which is at the heart of a pocket.
fn with_belt_bared() -> Twin {
  Twin.at_dawn_after(carved(6, id => is_among(id, 28, 0, 40, 50) or is_among(id, 28, 42, 78, 76)))
}

test "his red coat shows through a cold pocket, which is still seen, and is dark where he's iced" {
  set_time_limit(120s)
  tab = with_belt_bared().tab

  // With no pocket, his coat would have 169 of red here.
  coat = color_at(tab, 606.0, 567.0)
  expect 120 < coat.r < 150 and coat.r > coat.g + 60 and coat.r > coat.b + 60

  iced = color_at(tab, 650.0, 520.0)
  expect iced.r < 60 and iced.g > iced.r + 30

  (cold_tunnel, mild_tunnel) = (color_at(tab, 592.0, 592.0), color_at(tab, 400.0, 592.0))
  expect cold_tunnel.g > cold_tunnel.b - 5 and cold_tunnel.g > mild_tunnel.g + 15
}

test "around a blue stretch, a bared pocket is as dark as it is on the ice" {
  set_time_limit(120s)
  var twin = with_belt_bared()
  twin.hold_at(290.0, 380.0)
  twin.play_frames(2)
  twin.hold_at(600.0, 535.0)
  while twin.saga.world.flesh.temperatures[0] > blue_point { twin.play_frames(1) }

  // This is just outside the stretch's white flash. The full haze leaves 34% of the coat's 169.
  expect color_at(twin.tab, 606.0, 567.0).r <= 60
}

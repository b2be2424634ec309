test "every temperature from the blue point down is plainly blue, and warm flesh is pink" {
  for temperature in freezing_point..=blue_point {
    color = color_of(temperature)
    expect color.z > 250.0 and color.x < 125.0 and color.y < 190.0
  }

  for temperature in 21_000..=blood_heat {
    expect color_of(temperature).x > 230.0 and color_of(temperature).z < 180.0
  }
}

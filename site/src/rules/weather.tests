test "the sun goes round by the south, and never sets" {
  expect sun_at(0.0).x > 0.7 and sun_at(6.0).y > 0.5 and sun_at(18.0).y < -0.9
  for hour in 0..24 { expect sun_at(6.0).z >= sun_at(F64(hour)).z > 0.3 }
}

test "the sun that the moss sees keeps the time of day, in every summer" (hour: calendar.Hour) {
  expect (at(1, hour).sun.vector() - sun_at(F64(hour % 24))).length() < 0.001
}

test "the wind holds for eight days at a time" (seed: u32) {
  expect at(seed, 0).wind == at(seed, 191).wind
  expect at(seed, 0).wind != at(seed, 384).wind
}

test "five summers have every kind of sky" {
  skies = List.filled_by(120, day => at(7, day * 24).sky)
  expect Sky.all.all(sky => skies.has(sky))
}

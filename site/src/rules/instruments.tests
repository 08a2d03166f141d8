test "each gauge shows its own reading, and only the vertical ones can be negative" {
  readings = Readings {
    altitude: 1,
    fall_speed: -2,
    braking_room: -3,
    offset: -4,
    drift: -5,
    tilt: -6,
    fuel: 7,
    clock: 8,
  }

  expect Gauge.all.map(gauge => readings.on(gauge)) == [1, -2, -3, 4, 5, 6, 7, 8]
}

test "readings are written with their units" {
  expect Gauge.altitude.show(12045) == "1,204.5 m"
  expect Gauge.fall_speed.show(-3) == "-0.3 m/s"
  expect Gauge.tilt.show(60) == "6.0°"
  expect Gauge.fuel.show_whole(1200) == "1,200 kg"
}

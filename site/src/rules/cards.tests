test "a condition is true at its threshold, and false a tenth short of it" {
  expect at_most(:altitude, 800).is_true_of(Readings { altitude: 8000 })
  expect not at_most(:altitude, 800).is_true_of(Readings { altitude: 8001 })
  expect at_least(:clock, 12).is_true_of(Readings { clock: 120 })
  expect not at_least(:clock, 12).is_true_of(Readings { clock: 119 })
}

test "distance is the same on either side of the barge" {
  expect at_most(:distance, 50).is_true_of(Readings { offset: -500 })
  expect not at_most(:distance, 50).is_true_of(Readings { offset: -501 })
}

expect at_least(:altitude, 1200).describe() == "altitude ≥ 1,200 m"
expect Maneuver.all.all(maneuver => fresh_card(maneuver).maneuver == maneuver)

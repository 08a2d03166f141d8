test "readings round away from zero" {
  expect [0.0, 0.001, 5.0, 5.01, -5.01].map(Tenths.measure) == [0, 1, 50, 51, -51]
}

test "tenths turn into units either way, on both sides of zero" {
  expect Tenths.of_whole(-13) == -130 and Tenths(-138).units() == -13.8
  for (tenths, down, up) in [(138, 13, 14), (130, 13, 13), (-1, -1, 0)] {
    expect Tenths(tenths).whole_down() == down and Tenths(tenths).whole_up() == up
  }
}

const at_every_limit = Readings { fall_speed: 50, drift: -30, tilt: 50, offset: -250 }

test "a touchdown that's exactly at every limit is a landing" { expect is_landing(at_every_limit) }

test "a tenth over any one limit loses the booster" {
  expect not is_landing(Readings { ..at_every_limit, fall_speed: 51 })
  expect not is_landing(Readings { ..at_every_limit, drift: -31 })
  expect not is_landing(Readings { ..at_every_limit, tilt: 51 })
  expect not is_landing(Readings { ..at_every_limit, offset: -251 })
}

test "hovering just above the deck isn't a landing" {
  expect not is_landing(Readings { altitude: 1 })
}

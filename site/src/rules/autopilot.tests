import ./cards { burn, coast, descend, lean, touchdown }
import ./tenths { Tenths }

// It's 20 m right of the deck and closing at 2 m/s, so it'll be 11 m right in 4.5 s.
const closing = Readings { offset: 200, drift: -20 }

test "each aim steers its own way, from either side" {
  side = each(1, -1)
  readings = Readings { offset: side * closing.offset, drift: side * closing.drift }
  for (aim, degrees) in [(Aim.upright, 0.0), (Aim.barge, -9.9), (Aim.against_drift, 6.0)] {
    for card in [burn(60, aim, touchdown), descend(5, aim, touchdown)] {
      expect command(card, readings).tilt.is_near(F64(side) * degrees, 1e-9)
    }
  }
}

test "a Coast stays upright and a Lean steers for the barge, whatever aim a link gave them" {
  aim = each(Aim.all)
  expect command(Card { ..coast(touchdown), aim }, closing) == Command {}
  expect command(Card { ..lean(25, touchdown), aim }, closing).tilt.is_near(-9.9, 1e-9)
}

test "a Lean tilts no further than its angle, and a powered card no further than 15°" {
  side = each(1, -1)
  far_off = Readings { offset: Tenths(-side * 9000) }
  expect command(lean(7, touchdown), far_off) == Command { tilt: F64(side) * 7.0 }
  expect command(burn(60, :barge, touchdown), far_off)
    == Command { throttle: 60, tilt: F64(side) * 15.0 }
}

fn throttle_at(fall_speed: Tenths, fuel: Tenths) -> Int {
  command(descend(10, :upright, touchdown), Readings { fall_speed, fuel }).throttle
}

test "a Descend carries the booster's weight at its speed, and keeps between 25% and 55%" {
  // Full throttle is 840 kN. A booster of 26 t weighs 255 kN, and one of 30 t weighs 294 kN.
  expect throttle_at(100, 10_000) == 30 and throttle_at(100, 50_000) == 35
  expect [-500, 90, 110, 2000].map(speed => throttle_at(Tenths(speed), 50_000)) == [25, 28, 42, 55]
}

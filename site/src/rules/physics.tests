const calm = Descent { fuel: 50_000, restarts: 1, start: Body {} }
const heaving = Descent { ..calm, swell: 2.0, wave_period: 12.0 }

test "each reading is taken from where the deck is at that tick" {
  // After 2 s the deck is 1.5 m right and 1.73 m up, going right at 0.68 m/s and up at 0.52 m/s.
  body = Body { x: -20.05, y: 100.0, vx: 3.0, vy: -30.0, tilt: -5.25 }

  // At 30 t a full burn slows it by 18.2 m/s², which takes 25.6 m, or 25.4 m with drag.
  expect read_instruments(heaving, body, 20, 50_000) == Readings {
    clock: 20,
    altitude: 983,
    fall_speed: 306,
    braking_room: 729,
    offset: -216,
    drift: 24,
    tilt: -53,
    fuel: 50_000,
  }
}

test "the deck meets a booster sooner on a crest, and later in a trough" {
  (crest, trough) = (30, 90)
  expect read_instruments(heaving, Body { y: 1.95 }, crest, 0).altitude == 0
  expect read_instruments(heaving, Body { y: -1.95 }, trough, 0).altitude == 1
}

test "the braking room is the altitude in a climb, and negative once it's too late to stop" {
  expect read_instruments(calm, Body { y: 10.0, vy: 30.0 }, 0, 50_000).braking_room == 100

  // Stopping from 30 m/s takes 24.54 m.
  expect read_instruments(calm, Body { y: 10.0, vy: -30.0 }, 0, 50_000).braking_room == -146
}

test "the deck's speeds are the rates at which it really moves" (tick: u8, phase: u8) {
  sea = Descent { ..heaving, wave_period: each(8.0, 12.0), wave_phase: F64(phase) }
  now = F64(tick) / 10.0
  (before, after) = (sea.deck_at(now - 0.001), sea.deck_at(now + 0.001))
  expect sea.deck_at(now).vx.is_near((after.x - before.x) / 0.002, 1e-5)
  expect sea.deck_at(now).vy.is_near((after.y - before.y) / 0.002, 1e-5)
}

test "a descent's phase says where in its wave the deck starts" {
  expect Descent { ..heaving, wave_phase: tau / 4.0 }.deck_at(0.0).y.is_near(2.0, 1e-9)
}

test "a kilogram of fuel gives a push of 2,800 newton-seconds, along the booster" {
  var body = Body { y: 100.0, tilt: 30.0 }
  body.advance(0.0, 30_000, 100)

  // 10 kg changes the speed of 28 t by 1 m/s, and gravity takes 0.981 m/s off the upward part.
  expect body.vx.is_near(0.5, 1e-6) and body.vy.is_near(0.866025 - 0.981, 1e-6)
  expect body.x.is_near(0.05, 1e-6) and body.y.is_near(99.9885025, 1e-6)
}

test "a booster turns two degrees in a tick, and doesn't overshoot" {
  var body = Body {}
  for (target, reached) in [(5.0, 2.0), (5.0, 4.0), (5.0, 5.0), (-15.0, 3.0)] {
    body.turn_toward(target)
    expect body.tilt == reached
  }
}

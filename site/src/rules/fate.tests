import ./physics { Body, Descent }

fn on_contact(start: Body) -> Fate {
  fate_of(flight.fly([], Descent { fuel: 0, restarts: 0, start }))
}

test "a loss is named for the first limit that it broke" {
  expect on_contact(Body { x: 25.0, vy: -5.0, vx: 3.0, tilt: 5.0 }) == :landed
  expect on_contact(Body { x: -45.1, vy: -9.0 }) == :splashed
  expect on_contact(Body { x: 45.0, vy: -9.0 }) == :off_the_mark
  expect on_contact(Body { vy: -5.01, vx: 4.0 }) == :too_fast
  expect on_contact(Body { vx: -4.0, tilt: 6.0 }) == :skidded
  expect on_contact(Body { tilt: -6.0 }) == :tipped
}

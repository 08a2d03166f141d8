fn burns(fuel: Fuel, restarts: Restarts, throttles: [Throttle]) -> List<Fuel> {
  var engine = Engine(fuel, restarts), burned = List<Fuel>()
  for throttle in throttles { burned.push(engine.run(throttle)) }

  burned
}

test "the last of the fuel gives a partial tick, and then nothing" {
  expect burns(700, 3, [100, 100, 100, 100]) == [300, 300, 100, 0]
}

test "changing the throttle of a lit engine takes no restart" {
  expect burns(9000, 1, [100, 25, 60]) == [300, 75, 180]
}

test "once the restarts are spent, the engine stays dark" {
  expect burns(9000, 2, [50, 0, 50, 50, 0, 50]) == [150, 0, 150, 150, 0, 0]
  expect burns(9000, 0, [100]) == [0]
}

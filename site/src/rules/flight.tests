import ./cards { at_least, at_most, burn, coast, descend, lean, touchdown }
import ./physics { Body }

const from_a_hover = Descent { fuel: 50_000, restarts: 1, start: Body { y: 500.0 } }

const soft_landing: List<Card> = [
  coast(at_most(:braking_room, 30)),
  burn(100, :upright, at_most(:fall_speed, 10)),
  descend(3, :upright, touchdown),
]

test "with no cards, a booster falls as a stone would" {
  flight = fly([], Descent { ..from_a_hover, start: Body { y: 20.0 } })

  // A fall of 20 m takes 2.0 s, and ends at a little under 20 m/s.
  expect flight.end() == 20 and 194 <= flight.touchdown().fall_speed <= 197
  expect not flight.has_landed
}

test "coasting, braking and descending make a landing" {
  flight = fly(soft_landing, from_a_hover)
  expect flight.has_landed and 28 <= flight.touchdown().fall_speed <= 32
  expect flight.handover(2) == flight.end()
}

test "a card hands over at the first tick when its condition is true" {
  flight = fly([coast(at_least(:clock, 2)), burn(50, :upright, at_least(:clock, 3))], from_a_hover)
  expect flight.handover(0) == 20 and flight.handover(1) == 30
  expect [19, 20, 29, 30].map(tick => flight.at(tick).burned) == [0, 150, 150, 0]
  expect flight.at(20).throttle() == 50
  expect flight.stretches().map(it => (it.phase, it.from, it.to))
    == [(0, 0, 20), (1, 20, 30), (2, 30, flight.end())]
}

test "a card whose condition is already true never acts, and so costs no restart" {
  flight = fly([burn(100, :upright, at_most(:altitude, 600))] + soft_landing, from_a_hover)
  expect flight.handover(0) == 0 and flight.at(0).burned == 0
  expect flight.has_landed
}

test "a burn that comes after the last restart is refused" {
  cards = [burn(25, :upright, at_least(:clock, 1))] + soft_landing
  flight = fly(cards, from_a_hover)
  expect flight.touchdown().fuel == 50_000 - 10 * 75
  expect flight.at(flight.end() - 1).is_refused and flight.handover(2) is none
  expect fly(cards, Descent { ..from_a_hover, restarts: 2 }).has_landed
}

test "a booster that runs dry falls the rest of the way" {
  flight = fly(soft_landing, Descent { ..from_a_hover, fuel: 5000 })
  expect flight.touchdown().fuel == 0 and not flight.has_landed
}

test "the last drop in the tank gives only its own share of thrust" {
  fall_speeds = [0, 30, 150, 300].map(tenths => {
    fly([burn(100, :upright, touchdown)], Descent { ..from_a_hover, fuel: Tenths(tenths) })
      .at(1).readings.fall_speed
  })

  // In a tick, gravity adds 0.981 m/s, and each kilogram that's burned takes off 0.112 m/s.
  expect fall_speeds == [10, 7, -7, -24]
}

test "a burn that's refused gives no thrust" {
  descent = each(Descent { ..from_a_hover, fuel: 0 }, Descent { ..from_a_hover, restarts: 0 })
  expect fly([burn(100, :upright, touchdown)], descent).touchdown() == fly([], descent).touchdown()
}

test "a full burn stops the fall a little above what the braking room said" {
  cards = [coast(at_most(:braking_room, 100)), burn(100, :upright, at_most(:fall_speed, 0))]
  flight = fly(cards, from_a_hover)
  promised = flight.at(flight.handover(0) else panic("it never lit")).readings.braking_room
  reached = flight.at(flight.handover(1) else panic("it never stopped")).readings.altitude
  expect promised <= reached <= promised + 150
}

test "leaning closes on the barge from either side" {
  descent = Descent {
    ..from_a_hover,
    start: Body { x: each(-300.0, 300.0), y: 2500.0, vy: -170.0 },
  }

  expect fly([lean(15, touchdown)], descent).touchdown().on(:distance) < 500
  expect fly([coast(touchdown)], descent).touchdown().on(:distance) == 3000
}

test "the wind carries a booster with it" {
  expect fly([], Descent { ..from_a_hover, wind: 10.0 }).touchdown().offset > 50
  expect fly([], Descent { ..from_a_hover, wind: -10.0 }).touchdown().offset < -50
}

test "the instruments measure from the moving deck" {
  // A 2 m swell with a period of 10 s rises at 1.26 m/s, and sways right at 0.94 m/s.
  readings = fly([], Descent { ..from_a_hover, swell: 2.0 }).at(0).readings
  expect readings.fall_speed == 13 and readings.drift == -10
}

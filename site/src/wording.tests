import ./rules/attempt { Attempt }
import ./rules/cards { at_least, at_most, burn, coast, descend, lean, touchdown }
import ./rules/diagnosis { diagnose }
import ./rules/incidents { incidents_of }

test "a card that never handed over is said to be late" {
  attempt = Attempt(:first_light, [
    coast(at_most(:altitude, 2400)),
    lean(20, at_least(:clock, 60)),
    burn(100, :barge, at_most(:fall_speed, 15)),
    descend(4, :barge, touchdown),
  ])

  blame = diagnose(attempt, 3) else panic("nothing was blamed")
  expect headline(attempt.booster(3).flight, blame) == "Card 2 was too late: it never handed over"
}

test "a second burn on On fumes is explained by its single restart" {
  cards = [
    burn(25, :upright, at_least(:clock, 1)),
    coast(at_most(:altitude, 600)),
    burn(100, :barge, touchdown),
  ]

  flight = Attempt(:fumes, cards).booster(1).flight
  incidents = incidents_of(cards, flight)
  expect incidents.map(it => incident(flight, it))
    == ["Card 3 called for the engine, but no restart was left."]
  expect advice(flight, incidents).starts_with("Coast and Lean shut the engine down.")
}

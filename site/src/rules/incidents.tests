import ./cards { at_least, burn, coast, touchdown }
import ./physics { Body, Descent }

// The tank holds two seconds of full throttle, and there's one restart.
fn incidents_with(cards: [Card]) -> List<Incident> {
  incidents_of(cards, flight.fly(cards, Descent {
    fuel: 6000,
    restarts: 1,
    start: Body { y: 500.0 },
  }))
}

test "each kind of incident is noticed" {
  (one_second, two_seconds) = (at_least(:clock, 1), at_least(:clock, 2))
  landing_burn = burn(100, :upright, touchdown)
  expect incidents_with([landing_burn]) == [:ran_dry(20)]
  expect incidents_with([coast(two_seconds), coast(one_second)])
    == [:passed_over(1), :out_of_cards(20)]
  expect incidents_with([burn(100, :upright, one_second), coast(two_seconds), landing_burn])
    == [:no_restart(2)]
}

test "cards that end with the touchdown are no incident" {
  expect incidents_with([coast(touchdown), coast(touchdown)]).is_empty()
}

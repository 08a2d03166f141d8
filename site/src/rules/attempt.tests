import ./cards { at_least, burn, coast, descend, touchdown }
import ./solutions { solution }

test "every mission can be won, but not by its first draft" {
  mission = each(Mission.all)
  expect Attempt(mission, solution(mission)).score().landed == 20
  expect Attempt(mission, mission.first_draft()).score().landed < 15
}

test "the tally counts a booster only once it's down" {
  attempt = Attempt(:first_light, solution(:first_light))
  expect attempt.tally_at(0) == Tally { landed: 0, lost: 0 }
  expect attempt.tally_at(attempt.end() - 1).landed < 20
  expect attempt.tally_at(attempt.end()) == Tally { landed: 20, lost: 0 }
}

test "each booster is counted once at every tick, either on a card or in the tally" {
  attempt = Attempt(:first_light, Mission.first_light.first_draft())
  for tick in 0..=attempt.end() {
    tally = attempt.tally_at(tick)
    expect [0, 1, 2, 3].sum(card => attempt.flying_on(card, tick)) + tally.landed + tally.lost == 20
  }
}

test "an attempt that lands nothing has no fuel to spare" {
  expect Attempt(:fumes, [coast(touchdown)]).score() == Score { landed: 0, spare_fuel_kg: 0 }
}

test "one more landing beats any amount of fuel" {
  expect Score { landed: 3, spare_fuel_kg: 900 } < Score { landed: 4, spare_fuel_kg: 0 }
  expect Score { landed: 4, spare_fuel_kg: 0 } < Score { landed: 4, spare_fuel_kg: 1 }
}

test "any plan comes down before the clock runs out" (
  mission: Mission,
  cards: List<Card>,
  pick: u8,
) {
  expect fly(cards, mission.descents()[pick % 20]).touchdown().altitude == 0
}

test "so do the plans that stay up longest" {
  card = each(
    burn(100, :upright, touchdown),
    burn(63, :upright, touchdown),
    burn(40, :upright, touchdown),
    descend(1, :upright, touchdown),
  )
  attempt = Attempt(each(Mission.all), [card])
  expect attempt.boosters.all(booster => booster.flight.touchdown().altitude == 0)
}

test "a mission's boosters light as often as it has restarts, and no more" {
  (mission, restarts) = each(
    (Mission.first_light, 3),
    (Mission.crosswind, 2),
    (Mission.fumes, 1),
    (Mission.long_way, 2),
    (Mission.night_storm, 1),
  )

  // The plan asks for four burns, which begin two seconds apart.
  cards = List.filled_by(8, i => {
    until = at_least(:clock, i + 1)
    if i % 2 == 0 { burn(25, :upright, until) } else { coast(until) }
  })

  for booster in Attempt(mission, cards).boosters {
    for i in 0..4 {
      expect (booster.flight.at(i * 20).burned > 0) == (i < restarts)
    }
  }
}

fn solutions_score(mission: Mission) -> Score { Attempt(mission, solution(mission)).score() }

// These were recorded, and not worked out by hand. If one changes then so has its mission, and the
// best scores that people have saved can no longer be compared with new ones.
test solutions_score {
  :first_light => Score { landed: 20, spare_fuel_kg: 2351 }
  :crosswind   => Score { landed: 20, spare_fuel_kg: 2002 }
  :fumes       => Score { landed: 20, spare_fuel_kg: 314 }
  :long_way    => Score { landed: 20, spare_fuel_kg: 1877 }
  :night_storm => Score { landed: 20, spare_fuel_kg: 931 }
}

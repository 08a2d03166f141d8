import random
import ./cards { at_least, at_most, burn, coast, descend, lean, touchdown }
import ./missions { Mission }
import ./physics { Body }
import ./solutions { solution }

// This lands all twenty, so a test knows which handover is wrong: the one that it spoiled.
const sound_plan = [
  coast(at_most(:altitude, 2400)),
  lean(20, at_most(:altitude, 670)),
  burn(100, :barge, at_most(:fall_speed, 15)),
  descend(4, :barge, touchdown),
]

fn verdict_with(card: Size, until: Condition, number: Int) -> (Size, Timing)? {
  attempt = Attempt(:first_light, with_condition(sound_plan, card, until))
  blame = try diagnose(attempt, number)
  expect blame.rerun.flight.has_landed
  (blame.rerun.card, blame.timing)
}

test "a spoiled handover is the one that's blamed, and in the right direction" {
  number = each(1, 9, 18)
  expect verdict_with(0, at_most(:altitude, 2400), number) is none
  expect verdict_with(0, at_most(:altitude, 700), number) == (0, :late)
  expect verdict_with(1, at_most(:altitude, 450), number) == (1, :late)
  expect verdict_with(1, at_most(:altitude, 1300), number) == (1, :early)
  expect verdict_with(3, at_most(:altitude, 200), number) == (3, :early)
}

test "a Burn that ends too soon, or runs on too long, is blamed" {
  expect verdict_with(2, at_most(:fall_speed, 90), 2) == (2, :early)
  expect verdict_with(2, at_most(:fall_speed, -60), 2) == (2, :late)
}

test "a spoiled card is found wherever it is in a full plan" {
  (card, until, timing) = each(
    (1, at_most(:altitude, 450), Timing.late),
    (2, at_most(:fall_speed, -60), Timing.late),
    (3, at_most(:altitude, 200), Timing.early),
  )

  // These hand over at once, so they only move the others down the plan.
  padding = List.filled(each(1..=4), coast(at_most(:altitude, 5000)))
  attempt = Attempt(:first_light, padding + with_condition(sound_plan, card, until))
  blame = diagnose(attempt, 9) else panic("nothing was blamed")
  expect (blame.rerun.card, blame.timing) == (padding.size + card, timing)
  expect blame.rerun.flight.has_landed
}

test "a handover that never came is too late" {
  expect verdict_with(1, at_least(:clock, 60), 3) == (1, :late)
}

test "a plan with no burn in it can't be blamed on a handover" {
  attempt = Attempt(:first_light, [coast(touchdown)])
  expect diagnose(attempt, 1) is none
}

test "whatever a diagnosis promises comes true when the changed plan is flown" {
  mission = each(Mission.all)
  number = each(1, 7, 15)
  attempt = Attempt(mission, mission.first_draft())
  blame = diagnose(attempt, number) else return
  var cards = mission.first_draft()
  cards[blame.rerun.card].until = blame.rerun.until
  again = Attempt(mission, cards)
  expect again.booster(number).flight == blame.rerun.flight
  expect again.tally_at(last_tick).landed == blame.fleet_landed
}

// How far a first sweep moves a threshold.
const moves = [
  1, 2, 3, 4, 5, 10, 15, 20, 25, 30, 40, 50, 60, 70, 80, 90, 100, 125, 150, 175, 200, 225, 250, 275,
  300, 400, 500, 600, 700, 800, 900, 1000, 1500, 2000, 2500, 3000, 3500, 4000, 4500, 5000, 5500,
]

// A plain search. For each card and direction in which some move lands this booster, it gives how
// many of the fleet land with the smallest such move.
fn remedies(mission: Mission, cards: [Card], number: Int) -> List<Int> {
  descents = mission.descents()
  var fleets = List<Int>()
  for position, card in cards {
    Condition { gauge, threshold, .. } = card.until
    for sign in [-1, 1] {
      for move in moves {
        var changed: List<Card> = cards
        changed[position].until.threshold = (threshold + sign * move).clamp(gauge.least, gauge.most)
        if not fly(changed, descents[number - 1]).has_landed { continue }
        fleets.push(descents.count(descent => fly(changed, descent).has_landed))
        break
      }
    }
  }

  fleets
}

test "if a plain search lands a lost booster, the diagnosis does, and does as well for the fleet" {
  mission = each(Mission.all)
  attempt = Attempt(mission, mission.first_draft())
  var compared = 0
  for booster in attempt.boosters {
    if booster.flight.has_landed { continue }
    best = remedies(mission, attempt.cards, booster.number).max() else continue
    blame = diagnose(attempt, booster.number) else panic("nothing was blamed")
    expect blame.rerun.flight.has_landed and blame.fleet_landed >= best
    compared += 1
  }

  // The plain search saves none of Long way home's, which the next test is about.
  expect (compared > 0) == (mission != :long_way)
}

test "a second look finds a window that the first sweep stepped over" {
  attempt = Attempt(:long_way, Mission.long_way.first_draft())
  expect remedies(:long_way, attempt.cards, 10).is_empty()
  expect diagnose(attempt, 10)?.rerun.flight.has_landed == true
}

test "the second look goes past the first sweep's best, as well as back from it" {
  // From 15 m/s, the first sweep tries -65, -75 and -85. Booster 2 does best at -82, and 4 at -68.
  attempt = Attempt(:long_way, Mission.long_way.first_draft())
  expect [2, 4].map(number => diagnose(attempt, number)?.rerun.until.threshold)
    == [some(-82), some(-68)]
}

test "a burn that's lit far too high on On fumes is mended, though the window is narrow" {
  attempt = Attempt(:fumes, [
    lean(25, at_most(:braking_room, 1350)),
    burn(100, :barge, at_most(:fall_speed, 10)),
    descend(4, :against_drift, touchdown),
  ])

  blame = diagnose(attempt, 1) else panic("nothing was blamed")
  expect (blame.rerun.card, blame.timing, blame.rerun.flight.has_landed) == (0, :early, true)
}

// Putting the threshold back would land the booster, so there's always a remedy to find.
test "a winning plan with any one threshold spoiled gets a change that lands the booster" (
  seed: u16,
) {
  set_time_limit(120s)
  var rng = random.new(seed)
  for mission in Mission.all {
    cards = solution(mission)
    for position, card in cards {
      gauge = card.until.gauge
      threshold = gauge.least + rng.below(gauge.most - gauge.least + 1)
      spoiled = with_condition(cards, position, Condition { ..card.until, threshold })
      attempt = Attempt(mission, spoiled)
      booster = attempt.booster(1 + rng.below(20))
      if booster.flight.has_landed { continue }
      expect diagnose(attempt, booster.number)?.rerun.flight.has_landed == true
    }
  }
}

test "if no change lands a booster, the one that's named is the nearest that was found" {
  mission = each(Mission.crosswind, Mission.long_way, Mission.night_storm)
  attempt = Attempt(mission, mission.first_draft())
  for booster in attempt.boosters {
    blame = diagnose(attempt, booster.number) else continue
    for card in 0..attempt.cards.size {
      for direction in [-1, 1] {
        found = best_rerun(attempt.cards, booster, card, direction)
        expect miss(blame.rerun.flight) <= miss(found.flight)
      }
    }
  }
}

fn miss_of(start: Body) -> F64 { miss(fly([], Descent { fuel: 0, restarts: 0, start })) }

test "each limit counts alike toward a miss, and room within one doesn't make up for another" {
  expect miss_of(Body { x: -25.0, vy: -5.0, vx: 3.0, tilt: 5.0 }) == 0.0
  twice_a_limit = each(Body { x: -50.0 }, Body { vy: -10.0 }, Body { vx: 6.0 }, Body { tilt: 10.0 })
  expect miss_of(twice_a_limit).is_near(0.693, 0.001)
}

test "a threshold is nudged as far as the end of its gauge, and no further" {
  expect nudged(at_most(:tilt, 12), -1).map(it => it.threshold) == [11, 10, 9, 8, 7, 2, 0]
  expect nudged(touchdown, -1).is_empty()
  expect nudged(at_most(:braking_room, -500), 1).map(it => it.threshold + 500) == moves
}

// Finds the handover that lost a booster. It doesn't guess from the wreck. It flies the same
// descent again, with one card's threshold moved at a time, and sees which change lands it.
import ./attempt { Attempt, Booster }
import ./cards { Card, Condition, with_condition }
import ./flight { Flight, fly, last_tick }
import ./landing { Limit }
import ./physics { Descent }

// A change that doesn't land the booster is worth reporting if it cuts the miss to this share.
const worthwhile_miss = 0.7

pub type Timing = early | late

// A descent that was flown again, with this condition on one of the cards.
pub data Rerun { card: Size, until: Condition, flight: Flight }

// `timing` is what was wrong with the real handover, and `fleet_landed` is how many of the twenty
// land with the rerun's condition.
pub data Blame { rerun: Rerun, timing: Timing, fleet_landed: Int }

// Returns none for a booster that landed, or if no change that was tried helps much.
pub fn diagnose(attempt: Attempt, number: Int) -> Blame? {
  require 1 <= number <= attempt.boosters.size

  spec own = attempt.boosters[number - 1]
  claim if own.flight.has_landed { result is none }
  claim if result is some(blame) { is_borne_out(blame, attempt, own) }

  // Every card is tried in both directions, whatever it does and wherever it is in the plan.
  claim if not own.flight.has_landed {
    (result is none) == every card in 0..attempt.cards.size { is_cleared(attempt.cards, own, card) }
  }

  booster = attempt.booster(number)
  if booster.flight.has_landed { return none }
  var suspects = List<Blame>()
  for card in 0..attempt.cards.size {
    invariant suspects.is_empty()
      == every tried in 0..card { is_cleared(attempt.cards, booster, tried) }

    spec had_none = suspects.is_empty()
    for i, direction in [-1, 1] {
      invariant every blame in suspects { is_borne_out(blame, attempt, booster) }
      invariant suspects.is_empty()
        == (had_none
          and (i < 1 or not is_suspect(attempt.cards, booster, card, -1))
          and (i < 2 or not is_suspect(attempt.cards, booster, card, 1)))

      rerun = best_rerun(attempt.cards, booster, card, direction)
      if miss(rerun.flight) > miss(booster.flight) * worthwhile_miss { continue }
      timing = timing_of(booster.flight.handover(card), rerun.flight.handover(card)) else continue
      fleet = Attempt(attempt.mission, with_condition(attempt.cards, card, rerun.until))
      suspects.push(Blame { rerun, timing, fleet_landed: fleet.score().landed })
    }
  }

  // If several changes would save this booster, the one that does most for the fleet is named.
  suspects.min_by(blame => (miss(blame.rerun.flight), -blame.fleet_landed))
}

// What a blame says of the booster, its handover and the fleet is what happens if it's flown, and
// the booster then misses the limits by much less.
spec fn is_borne_out(blame: Blame, attempt: Attempt, booster: Booster) -> Bool {
  Rerun { card, until, flight } = blame.rerun
  if not is_rerun_of(blame.rerun, attempt.cards, booster.descent) { return false }
  if miss(flight) > miss(booster.flight) * 0.7 { return false }
  (actual, better) = (booster.flight.handover(card), flight.handover(card))
  fleet = Attempt(attempt.mission, with_condition(attempt.cards, card, until))
  blame.fleet_landed == fleet.score().landed and match blame.timing {
    :early => is_before(actual, better)
    :late => is_before(better, actual)
  }
}

// It's the flight of these cards, with no change but to one card's threshold.
spec fn is_rerun_of(rerun: Rerun, cards: [Card], descent: Descent) -> Bool {
  Rerun { card, until, flight } = rerun
  card < cards.size
    and is_same_but_for_threshold(until, cards[card].until)
    and flight == fly(with_condition(cards, card, until), descent)
}

spec fn is_same_but_for_threshold(a: Condition, b: Condition) -> Bool {
  a.gauge == b.gauge and a.comparison == b.comparison
}

spec fn is_before(handover: Size?, other: Size?) -> Bool {
  tick = handover else return false
  other_tick = other else return true
  tick < other_tick
}

spec fn is_cleared(cards: [Card], booster: Booster, card: Size) -> Bool {
  not is_suspect(cards, booster, card, -1) and not is_suspect(cards, booster, card, 1)
}

// The search in this direction finds a handover that's worth reporting.
spec fn is_suspect(cards: [Card], booster: Booster, card: Size, direction: Int) -> Bool {
  flight = best_rerun(cards, booster, card, direction).flight
  not miss(flight) > miss(booster.flight) * 0.7
    and flight.handover(card) != booster.flight.handover(card)
}

// A handover that never came counts as later than any that did.
fn timing_of(actual: Size?, better: Size?) -> Timing? {
  (was, should_be) = (actual else (last_tick + 1), better else (last_tick + 1))
  if was < should_be { :early } else if was > should_be { :late } else { none }
}

// A sweep's long strides can step over a narrow window, so this looks again on both sides of the
// best threshold so far, until it stops moving. It only moves to a smaller miss, so that ends.
fn best_rerun(cards: [Card], booster: Booster, card: Size, direction: Int) -> Rerun {
  claim result.card == card
  claim result.flight == booster.flight or is_rerun_of(result, cards, booster.descent)

  var searched_from = cards[card].until
  as_flown = Rerun { card, until: searched_from, flight: booster.flight }
  var best = sweep(cards, booster.descent, as_flown, direction)
  while best.until != searched_from {
    searched_from = best.until
    best = sweep(cards, booster.descent, sweep(cards, booster.descent, best, -direction), direction)
  }

  best
}

// The smallest move of a threshold that lands the booster, or else the one that gets nearest.
fn sweep(cards: [Card], descent: Descent, take start: Rerun, direction: Int) -> Rerun {
  proved require start.card < cards.size
    and is_same_but_for_threshold(start.until, cards[start.card].until)
  claim result.card == start.card
  claim result == start or is_rerun_of(result, cards, descent)

  var best = start
  for until in nudged(start.until, direction) {
    if best.flight.has_landed { break }
    flight = fly(with_condition(cards, start.card, until), descent)
    if miss(flight) < miss(best.flight) { best = Rerun { card: start.card, until, flight } }
  }

  best
}

// Moves a threshold to the end of its gauge, by round numbers that get further and further apart.
fn nudged(condition: Condition, direction: Int) -> List<Condition> {
  claim every it in result { is_same_but_for_threshold(it, condition) }

  gauge = condition.gauge
  var conditions = List<Condition>(), threshold = condition.threshold
  while threshold != (if direction < 0 { gauge.least } else { gauge.most }) {
    step = step_after((threshold - condition.threshold).abs())
    threshold = (threshold + direction * step).clamp(gauge.least, gauge.most)
    conditions.push(Condition { ..condition, threshold })
  }

  conditions
}

table step_after(moved: Int) -> Int {
  0..=4     => 1
  5..=29    => 5
  30..=99   => 10
  100..=299 => 25
  300..=999 => 100
  else      => 500
}

// How far a touchdown was outside the limits, which is 0 for a landing. The logarithm stops a
// distance of kilometers from drowning out the other three.
fn miss(flight: Flight) -> F64 {
  Limit.all.sum(limit => {
    max(F64(flight.touchdown().on(limit.gauge)) / F64(limit.in_tenths()), 1.0).ln()
  })
}

// What "Hand over here" offers: the threshold that ends a card at one moment of a flight.
import ./attempt { Attempt }
import ./cards { Card, Condition, holds, with_condition }
import ./flight { fly }
import ./instruments { Gauge, Readings }
import ./physics { Descent }
import ./setting { is_only_change }

// With `until` as its condition, this card hands over at this tick.
pub data Handover { card: Size, until: Condition, tick: Size }

// Every case but `ready` is a reason why there's nothing to press.
pub type Offer =
  | ready(Handover)
  | not_flown
  | down
  | out_of_cards
  | out_of_range(card: Size, gauge: Gauge)
  | sooner(Handover)

// `cards` is the plan in the editor, and `number` is the booster's.
pub fn offer_at(cards: [Card], attempt: Attempt, number: Int, tick: Size) -> Offer {
  require 1 <= number <= attempt.boosters.size

  spec flown = attempt.boosters[number - 1].flight
  spec descent = attempt.boosters[number - 1].descent
  claim (result is :not_flown) == (cards != attempt.cards)
  claim (result is :down) == (cards == attempt.cards and tick >= flown.end())
  claim (result is :out_of_cards)
    == (cards == attempt.cards and tick < flown.end() and flown.at(tick).phase == cards.size)

  // It's for this moment, the card that's then in control, and the reading on that card's gauge.
  claim if result is :ready(it) {
    it.tick == tick
      and it.card == flown.at(tick).phase
      and is_tightest(it.until, flown.at(tick).readings)
  }

  // The line is never false, and a press always moves one threshold and nothing else.
  claim if result is :ready(it) { comes_true(it, cards, descent) }
  claim if result is :sooner(it) { comes_true(it, cards, descent) and it.tick != tick }
  claim if result is :ready(it) { moves_one_threshold(it, cards) }

  if cards != attempt.cards { return :not_flown }
  booster = attempt.booster(number)
  if booster.is_down_at(tick) { return :down }
  sample = booster.flight.at(tick)
  card = sample.phase
  if card >= cards.size { return :out_of_cards }
  was = cards[card].until
  until = moved_to(was, sample.readings) else return :out_of_range(card, was.gauge)

  // An earlier reading may meet the new threshold too, so this flies it to see.
  rerun = fly(with_condition(cards, card, until), booster.descent)
  handed_over = rerun.handover(card) else panic("a card outlasted a reading that meets it")
  handover = Handover { card, until, tick: handed_over }
  if handed_over == tick { :ready(handover) } else { :sooner(handover) }
}

// Moves a threshold to the reading, in whole units. It's none if that's outside the gauge's range.
fn moved_to(condition: Condition, readings: Readings) -> Condition? {
  claim if result is some(it) { is_tightest(it, readings) }
  claim if result is some(it) {
    it.gauge == condition.gauge and it.comparison == condition.comparison
  }

  gauge = condition.gauge
  threshold = match condition.comparison {
    :at_most => readings.on(gauge).whole_up()
    :at_least => readings.on(gauge).whole_down()
  }

  if gauge.least <= threshold <= gauge.most { Condition { ..condition, threshold } } else { none }
}

// The readings meet the condition, with less than a whole unit to spare.
spec fn is_tightest(until: Condition, readings: Readings) -> Bool {
  holds(until, readings) and -10 < Int(readings.on(until.gauge)) - 10 * until.threshold < 10
}

// An attempt's flights are those of `fly`, so this is what the booster does in the next one.
spec fn comes_true(handover: Handover, cards: [Card], descent: Descent) -> Bool {
  Handover { card, until, tick } = handover
  card < cards.size and fly(with_condition(cards, card, until), descent).handover(card) == tick
}

spec fn moves_one_threshold(handover: Handover, cards: [Card]) -> Bool {
  Handover { card, until, .. } = handover
  card < cards.size
    and until != cards[card].until
    and is_only_change(cards[card], Card { ..cards[card], until }, :threshold, until.threshold)
}

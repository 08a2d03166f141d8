// A card is one phase of a flight: something to do, and the condition that ends it.
import json { Json }
import ./engine { least_throttle }
import ./instruments { Gauge, Readings }
import ./tenths { Tenths }

// A card's amount is an angle, a throttle or a fall speed, from `least` to `most`.
pub table Maneuver | label: Str | unit: Str | least: Int     | most: Int {
  coast            | "Coast"    | ""        | 0              | 0
  lean             | "Lean"     | "°"       | 1              | 25
  burn             | "Burn"     | "%"       | least_throttle | 100
  descend          | "Descend"  | " m/s"    | 1              | 60
}

// Where a powered card points the booster.
pub table Aim   | label: Str {
  upright       | "straight up"
  barge         | "toward the barge"
  against_drift | "against the drift"
}

pub table Comparison | label: Str | symbol: Str {
  at_most            | "at most"  | "≤"
  at_least           | "at least" | "≥"
}

// The threshold is in whole units of the gauge.
pub data Condition { gauge: Gauge, comparison: Comparison, threshold: Int }
  where gauge.least <= threshold <= gauge.most

pub Condition is Json

pub fn at_most(gauge: Gauge, threshold: Int) -> Condition {
  Condition { gauge, comparison: :at_most, threshold }
}

pub fn at_least(gauge: Gauge, threshold: Int) -> Condition {
  Condition { gauge, comparison: :at_least, threshold }
}

pub const touchdown = at_most(:altitude, 0)

pub fn Condition.is_true_of(self, readings: Readings) -> Bool {
  claim result == holds(self, readings)

  (reading, threshold) = (readings.on(@gauge), Tenths.of_whole(@threshold))
  match @comparison {
    :at_most => reading <= threshold
    :at_least => reading >= threshold
  }
}

// What a condition means, written without `Readings.on`, so that a slip there is caught.
pub spec fn holds(condition: Condition, readings: Readings) -> Bool {
  tenths = match condition.gauge {
    :altitude => readings.altitude
    :fall_speed => readings.fall_speed
    :braking_room => readings.braking_room
    :distance => max(readings.offset, -readings.offset)
    :drift => max(readings.drift, -readings.drift)
    :tilt => max(readings.tilt, -readings.tilt)
    :fuel => readings.fuel
    :clock => readings.clock
  }

  excess = Int(tenths) - 10 * condition.threshold
  if condition.comparison == :at_most { excess <= 0 } else { excess >= 0 }
}

pub fn Condition.describe(self) -> Text {
  "{@gauge.label} {@comparison.symbol} {@gauge.show_whole(@threshold)}"
}

pub data Card { maneuver: Maneuver, amount: Int, aim: Aim, until: Condition }
  where maneuver.least <= amount <= maneuver.most

pub Card is Json

pub fn coast(until: Condition) -> Card {
  Card { maneuver: :coast, amount: 0, aim: :upright, until }
}

pub fn lean(degrees: Int, until: Condition) -> Card {
  Card { maneuver: :lean, amount: degrees, aim: :barge, until }
}

pub fn burn(throttle: Int, aim: Aim, until: Condition) -> Card {
  Card { maneuver: :burn, amount: throttle, aim, until }
}

pub fn descend(speed: Int, aim: Aim, until: Condition) -> Card {
  Card { maneuver: :descend, amount: speed, aim, until }
}

pub fn with_condition(cards: [Card], card: Size, until: Condition) -> List<Card> {
  claim result.size == cards.size
  claim every i, was in cards {
    result[i] == if i == card { Card { ..was, until } } else { was }
  }

  var changed: List<Card> = cards
  changed[card].until = until
  changed
}

// The condition that a person gets when they pick this gauge. Only the clock counts up.
pub fn fresh_condition(gauge: Gauge) -> Condition {
  if gauge == :clock { at_least(gauge, gauge.usual) } else { at_most(gauge, gauge.usual) }
}

// The card that a person gets when they add one of this kind.
pub table fresh_card(maneuver: Maneuver) -> Card {
  :coast   => coast(at_most(:altitude, 1000))
  :lean    => lean(15, at_most(:distance, 50))
  :burn    => burn(100, :barge, at_most(:fall_speed, 20))
  :descend => descend(12, :barge, at_most(:altitude, 20))
}

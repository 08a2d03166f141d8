// What counts as a landing.
import ./instruments { Gauge, Readings }
import ./physics { Body, are_true_of }
import ./tenths { Tenths }

// The deck runs this many meters to each side. Only its middle part counts for a landing.
pub const deck_reach = 45

// The limits are in the order in which they explain a loss: a booster that's far off the mark is
// reported as that, however fast it was falling. `most` is in whole units of the gauge.
pub table Limit | gauge: Gauge | most: Int {
  position      | :distance    | 25
  fall_speed    | :fall_speed  | 5
  drift         | :drift       | 3
  tilt          | :tilt        | 5
}

pub fn Limit.in_tenths(self) -> Tenths { Tenths.of_whole(@most) }

pub fn Limit.is_met(self, readings: Readings) -> Bool { readings.on(@gauge) <= @in_tenths() }

pub fn is_touching(readings: Readings) -> Bool { readings.altitude <= 0 }

pub fn is_landing(readings: Readings) -> Bool {
  claim result == is_safe_touchdown(readings)

  is_touching(readings) and Limit.all.all(limit => limit.is_met(readings))
}

// The rule again, in tenths, without the table or the gauges, so that a slip in those is caught.
pub spec fn is_safe_touchdown(readings: Readings) -> Bool {
  readings.altitude <= 0
    and readings.fall_speed <= 50
    and -30 <= readings.drift <= 30
    and -50 <= readings.tilt <= 50
    and -250 <= readings.offset <= 250
}

// The rule once more, of the booster itself, in meters and degrees that haven't been rounded.
pub spec fn is_safe_on(deck: Body, body: Body) -> Bool {
  body.y - deck.y <= 0.0
    and deck.vy - body.vy <= 5.0
    and (body.vx - deck.vx).abs() <= 3.0
    and body.tilt.abs() <= 5.0
    and (body.x - deck.x).abs() <= 25.0
}

// Rounding never saves a booster that's outside a limit, or loses one that's within them all.
pub proof fn rounding_is_fair(readings: Readings, body: Body, deck: Body) {
  require are_true_of(readings, body, deck)
  claim is_safe_touchdown(readings) == is_safe_on(deck, body)

  // Even the least gap above the deck reads as a whole tenth.
  gap = body.y - deck.y
  if gap > 0.0 {
    prove max(gap, 0.0).abs() * 10.0 >= gap
    prove (max(gap, 0.0).abs() * 10.0).ceil() >= 1.0
  }
}

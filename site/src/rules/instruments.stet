// What a booster knows about itself. The cards, the landing limits and the traces all go by these
// whole numbers, so the figure that a person reads is the very one that was judged.

pub const ticks_per_second = 10

// Each reading is in tenths of its gauge's unit, and is measured from the booster's own deck.
// Sideways readings are positive to the right.
pub data Readings {
  clock: Int = 0,
  altitude: Int = 0,
  fall_speed: Int = 0,
  // The height at which a full burn, begun now, would stop the fall.
  braking_room: Int = 0,
  offset: Int = 0,
  drift: Int = 0,
  tilt: Int = 0,
  fuel: Int = 0,
}

// A condition on a gauge can name any whole number from `least` to `most`, and starts at `usual`.
pub table Gauge | label: Str     | unit: Str | least: Int | most: Int | usual: Int {
  altitude      | "altitude"     | "m"       | 0          | 5000      | 500
  fall_speed    | "fall speed"   | "m/s"     | -100       | 300       | 20
  braking_room  | "braking room" | "m"       | -500       | 5000      | 50
  distance      | "distance"     | "m"       | 0          | 5000      | 100
  drift         | "drift"        | "m/s"     | 0          | 300       | 5
  tilt          | "tilt"         | "°"       | 0          | 30        | 2
  fuel          | "fuel"         | "kg"      | 0          | 9000      | 1000
  clock         | "clock"        | "s"       | 0          | 180       | 10
}

// A gauge shows how far, how fast or how tilted, whichever side that's to.
pub fn Readings.on(self, gauge: Gauge) -> Int {
  match gauge {
    :altitude => @altitude
    :fall_speed => @fall_speed
    :braking_room => @braking_room
    :distance => @offset.abs()
    :drift => @drift.abs()
    :tilt => @tilt.abs()
    :fuel => @fuel
    :clock => @clock
  }
}

// This rounds away from zero, so rounding never brings a booster inside a limit, and the altitude
// only reads zero on contact.
pub fn to_tenths(value: F64) -> Int {
  claim is_reading_of(result, value)

  size = (value.abs() * 10.0).ceil().to_int() else panic("a reading isn't finite")
  if value < 0.0 { -size } else { size }
}

// A true reading is its value in tenths, with any fraction rounded away from zero.
pub spec fn is_reading_of(tenths: Int, value: F64) -> Bool {
  size = (value.abs() * 10.0).ceil().to_int() else return false
  tenths == (if value < 0.0 { -size } else { size })
}

pub fn from_tenths(tenths: Int) -> F64 { F64(tenths) / 10.0 }

// Writes a reading, as in "1,204.5 m".
pub fn Gauge.show(self, tenths: Int) -> Text {
  sign = if tenths < 0 { "-" } else { "" }
  @with_unit("{sign}{(tenths.abs() / 10).with_commas()}.{tenths.abs() % 10}")
}

// Writes a threshold or a limit, as in "1,200 m".
pub fn Gauge.show_whole(self, units: Int) -> Text { @with_unit(units.with_commas()) }

fn Gauge.with_unit(self, number: Str) -> Text {
  if self == :tilt { "{number}{@unit}" } else { "{number} {@unit}" }
}

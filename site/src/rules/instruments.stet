// What a booster knows about itself. The cards, the landing limits and the traces all go by these
// whole numbers, so the figure that a person reads is the very one that was judged.
import ./tenths { Tenths }

pub const ticks_per_second = 10

// A tick is a tenth of a second, so the clock's reading counts them.
pub fn clock_at(tick: Int) -> Tenths { Tenths(tick) }

pub fn Readings.tick(self) -> Int { Int(@clock) }

// Each reading is in tenths of its gauge's unit, and is measured from the booster's own deck.
// Sideways readings are positive to the right.
pub data Readings {
  clock: Tenths = 0,
  altitude: Tenths = 0,
  fall_speed: Tenths = 0,
  // The height at which a full burn, begun now, would stop the fall.
  braking_room: Tenths = 0,
  offset: Tenths = 0,
  drift: Tenths = 0,
  tilt: Tenths = 0,
  fuel: Tenths = 0,
}

// A condition on a gauge can name any whole number from `least` to `most`, and starts at `usual`.
pub table Gauge | label: Str     | unit: Str | least: Int | most: Int | usual: Int {
  altitude      | "altitude"     | "m"       | 0          | 5000      | 500
  fall_speed    | "fall speed"   | "m/s"     | -100       | 300       | 20
  braking_room  | "braking room" | "m"       | -500       | 5000      | 50
  distance      | "distance"     | "m"       | 0          | 5000      | 100
  drift         | "drift"        | "m/s"     | 0          | 300       | 5
  tilt          | "tilt"         | "°"       | 0          | 30        | 2
  fuel          | "fuel"         | "kg"      | 0          | 9000      | 1000
  clock         | "clock"        | "s"       | 0          | 180       | 10
}

// A gauge shows how far, how fast or how tilted, whichever side that's to.
pub fn Readings.on(self, gauge: Gauge) -> Tenths {
  match gauge {
    :altitude => @altitude
    :fall_speed => @fall_speed
    :braking_room => @braking_room
    :distance => @offset.abs()
    :drift => @drift.abs()
    :tilt => @tilt.abs()
    :fuel => @fuel
    :clock => @clock
  }
}

// Writes a reading, as in "1,204.5 m".
pub fn Gauge.show(self, reading: Tenths) -> Text { @with_unit(reading.with_commas()) }

// Writes a moment or a number of ticks, as in "21.0 s".
pub fn show_time(ticks: Int) -> Text { Gauge.clock.show(clock_at(ticks)) }

// Writes a threshold or a limit, as in "1,200 m".
pub fn Gauge.show_whole(self, units: Int) -> Text { @with_unit(units.with_commas()) }

fn Gauge.with_unit(self, number: Str) -> Text {
  if self == :tilt { "{number}{@unit}" } else { "{number} {@unit}" }
}

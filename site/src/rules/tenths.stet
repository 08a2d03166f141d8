// Readings and fuel are counted in tenths of their unit, while thresholds, limits and scores are in
// whole units, as plain Ints. The compiler won't mix the two, and this file converts between them.

pub type Tenths = distinct Int

const per_unit = 10

pub fn Tenths.of_whole(units: Int) -> Tenths { Tenths(units * per_unit) }

// This rounds away from zero, so rounding never brings a booster inside a limit, and the altitude
// only reads zero on contact.
pub fn Tenths.measure(value: F64) -> Tenths {
  claim is_reading_of(result, value)

  size = (value.abs() * 10.0).ceil().to_int() else panic("a reading isn't finite")
  Tenths(if value < 0.0 { -size } else { size })
}

// A true reading is its value in tenths, with any fraction rounded away from zero.
pub spec fn is_reading_of(tenths: Tenths, value: F64) -> Bool {
  size = (value.abs() * 10.0).ceil().to_int() else return false
  Int(tenths) == (if value < 0.0 { -size } else { size })
}

// These three give units, rounded down, rounded up, or with their fraction.
pub fn Tenths.whole_down(self) -> Int { Int(self).floor_div(per_unit) }

pub fn Tenths.whole_up(self) -> Int { Int(self).ceil_div(per_unit) }

pub fn Tenths.units(self) -> F64 { F64(self) / F64(per_unit) }

pub fn Tenths.abs(self) -> Tenths { Tenths(Int(self).abs()) }

// Writes it in units, as in "1,204.5".
pub fn Tenths.with_commas(self) -> Text {
  size = Int(self).abs()
  "{if self < 0 { "-" } else { "" }}{(size / per_unit).with_commas()}.{size % per_unit}"
}

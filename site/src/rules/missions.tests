test "a mission's descents differ, and reach the ends of its ranges" {
  descents = Mission.crosswind.descents()
  fuel = descents.map(descent => descent.fuel)
  expect Set.of(fuel).size == 20 and fuel.min() == 36_000 and fuel.max() == 60_000
  expect descents.any(descent => descent.wind == -17.0)
    and descents.any(descent => descent.wind == 17.0)
  expect Set.of(descents.map(descent => descent.swell.to_fixed(2))).size == 20
}

test "a mission's descents are the same every time" {
  mission = each(Mission.all)
  first = mission.descents()
  expect mission.descents() == first
}

// The ranges of a mission's fuel loads, winds and swells, as its descents have them.
fn ranges(mission: Mission) -> Text {
  descents = mission.descents()
  [
    range_of(descents.map(descent => F64(descent.fuel) / 10.0)),
    range_of(descents.map(descent => descent.wind)),
    range_of(descents.map(descent => descent.swell)),
  ].join(", ")
}

fn range_of(values: [F64]) -> Text {
  expect Set.of(values.map(value => value.to_fixed(2))).size == 20
  (low, high) = (values.min() else 0.0, values.max() else 0.0)
  "{low.round_to(1)} to {high.round_to(1)}"
}

test ranges {
  :first_light => "4800 to 5600, -12 to 12, 0.2 to 0.6"
  :crosswind   => "3600 to 6000, -17 to 17, 0.4 to 1.2"
  :fumes       => "2450 to 2900, -7 to 7, 0.3 to 0.9"
  :long_way    => "6800 to 7600, -8 to 8, 0.3 to 0.9"
  :night_storm => "3100 to 3900, -18 to 18, 1 to 3"
}

test "each booster has its own speed, and its deck its own rhythm" {
  mission = each(Mission.all)
  descents = mission.descents()
  expect Set.of(descents.map(descent => descent.start.vy.bits())).size == 20
  expect Set.of(descents.map(descent => descent.wave_period.bits())).size == 20
  expect Set.of(descents.map(descent => descent.wave_phase.bits())).size == 20
  for descent in descents {
    expect descent.start.vy.is_near(entry(mission).vy, 15.0) and 8.0 <= descent.wave_period <= 12.0
  }
}

test "a mission's descents differ, and reach the ends of its ranges" {
  descents = Mission.crosswind.descents()
  fuel = descents.map(descent => descent.fuel)
  expect Set.of(fuel).size == 20 and fuel.min() == 36_000 and fuel.max() == 60_000
  expect descents.any(descent => descent.wind == -17.0)
    and descents.any(descent => descent.wind == 17.0)
  expect Set.of(descents.map(descent => descent.swell.to_fixed(2))).size == 20
}

test "a mission's descents are the same every time" {
  mission = each(Mission.all)
  first = mission.descents()
  expect mission.descents() == first
}

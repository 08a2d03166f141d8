test "any plan comes back from its link" (shared: Shared) {
  expect decode(encode(shared)) == shared
}

test "no shorter start of any plan's link opens" (shared: Shared) {
  text = encode(shared)
  for size in 0..text.size { expect decode(text[..size]) is none }
}

test "a link that has lost any stretch opens as its whole plan, or not at all" {
  shared = Shared { mission: each(Mission.all), cards: Mission.first_light.first_draft() }
  text = encode(shared)
  for from in 0..text.size {
    for to in from..=text.size {
      opened = decode(text[..from] + text[to..])
      expect opened is none or opened == shared
    }
  }
}

test "a link is written with its size, and an older one opens without it" {
  older = "fumes~burn.100.barge.fall_speed.at_most.20"
  shared = Shared {
    mission: :fumes,
    cards: [cards.burn(100, :barge, cards.at_most(:fall_speed, 20))],
  }

  expect encode(shared) == "42~{older}" and decode(older) == shared
  expect decode("fumes") == Shared { mission: :fumes, cards: [] }
}

test "a link that's cut short, too long or out of range is refused" {
  card = "~burn.100.barge.fall_speed.at_most.20"
  expect decode("fumes{card.repeat(8)}") is not none
  expect decode("fumes{card.repeat(9)}") is none
  expect decode("mars{card}") is none
  expect decode("fumes~burn.100.barge.fall_sp") is none
  expect decode("fumes~burn.101.barge.fall_speed.at_most.20") is none
  expect decode("fumes~burn.100.barge.altitude.at_most.-1") is none
}

test "a link's amounts are held to each card's range" {
  (name, least, most) =
    each(("coast", 0, 0), ("lean", 1, 25), ("burn", 25, 100), ("descend", 1, 60))
  for amount in -1..=101 {
    is_accepted = decode("fumes~{name}.{amount}.barge.clock.at_least.7") is not none
    expect is_accepted == (least <= amount <= most)
  }
}

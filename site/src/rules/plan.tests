import ./cards { Maneuver, fresh_card }

fn plan_of(maneuvers: [Maneuver]) -> Plan { Plan(maneuvers.map(fresh_card)) }

fn outline(plan: Plan) -> Text {
  plan.slots.map(slot => "{slot.card.maneuver.name}{slot.id}").join(" ")
}

test "a new card goes before the one that runs to touchdown" {
  var plan = Plan([cards.coast(touchdown)])
  plan.add(fresh_card(:lean))
  plan.add(fresh_card(:burn))
  expect outline(plan) == "lean1 burn2 coast0"
}

test "a card keeps its id when it's moved, and an id isn't used twice" {
  var plan = plan_of([:coast, :lean, :burn])
  plan.move(0, 2)
  plan.remove(2)
  plan.add(fresh_card(:burn))
  expect outline(plan) == "lean1 coast0 burn3"
}

test "a full plan takes no more cards" {
  var plan = plan_of([])
  for _ in 0..9 { plan.add(fresh_card(:coast)) }

  expect plan.slots.size == 8 and plan.is_full()
}

test "an edit follows its card after a move, and one to a card that's gone does nothing" {
  var plan = plan_of([:coast, :lean, :burn])
  plan.move(2, 0)
  plan.set(0, fresh_card(:descend))
  plan.remove(1)
  plan.set(1, fresh_card(:coast))
  expect outline(plan) == "burn2 descend0"
}

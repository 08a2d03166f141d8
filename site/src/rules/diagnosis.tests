import ./cards { at_least, at_most, burn, coast, descend, lean, touchdown }
import ./missions { Mission }

// This lands all twenty, so a test knows which handover is wrong: the one that it spoiled.
const sound_plan = [
  coast(at_most(:altitude, 2400)),
  lean(20, at_most(:altitude, 670)),
  burn(100, :barge, at_most(:fall_speed, 15)),
  descend(4, :barge, touchdown),
]

fn verdict_with(card: Size, until: Condition, number: Int) -> (Size, Timing)? {
  attempt = Attempt(:first_light, with_condition(sound_plan, card, until))
  blame = try diagnose(attempt, number)
  expect blame.rerun.flight.has_landed
  (blame.rerun.card, blame.timing)
}

test "a spoiled handover is the one that's blamed, and in the right direction" {
  number = each(1, 9, 18)
  expect verdict_with(0, at_most(:altitude, 2400), number) is none
  expect verdict_with(0, at_most(:altitude, 700), number) == (0, :late)
  expect verdict_with(1, at_most(:altitude, 450), number) == (1, :late)
  expect verdict_with(1, at_most(:altitude, 1300), number) == (1, :early)
  expect verdict_with(3, at_most(:altitude, 200), number) == (3, :early)
}

test "a handover that never came is too late" {
  expect verdict_with(1, at_least(:clock, 60), 3) == (1, :late)
}

test "a plan with no burn in it can't be blamed on a handover" {
  attempt = Attempt(:first_light, [coast(touchdown)])
  expect diagnose(attempt, 1) is none
}

test "whatever a diagnosis promises comes true when the changed plan is flown" {
  mission = each(Mission.all)
  number = each(1, 7, 15)
  attempt = Attempt(mission, mission.first_draft())
  blame = diagnose(attempt, number) else return
  var cards = mission.first_draft()
  cards[blame.rerun.card].until = blame.rerun.until
  again = Attempt(mission, cards)
  expect again.booster(number).flight == blame.rerun.flight
  expect again.tally_at(last_tick).landed == blame.fleet_landed
}

test "a threshold is nudged as far as the end of its gauge, and no further" {
  expect nudged(at_most(:tilt, 12), -1).map(it => it.threshold) == [11, 10, 9, 8, 7, 2, 0]
  expect nudged(touchdown, -1).is_empty()
}

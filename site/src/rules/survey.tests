fn first_draft_survey(mission: Mission, position: Size, setting: Setting, step: Step) -> Survey {
  Survey { mission, cards: mission.first_draft(), position, setting, step }
}

test "a row is blank until its own plan has been flown in its own mission" {
  survey = first_draft_survey(:first_light, 0, :threshold, :ten)
  var other_plan = copy survey.cards
  other_plan[2].amount = 99
  var known: List<Known> = [Known(:crosswind, survey.cards), Known(:first_light, other_plan)]
  expect survey.rows(known).all(row => row.outcome is none)

  known.push(Known(:first_light, survey.cards))
  [row] = survey.rows(known).filter(row => row.outcome is not none) else panic("not just one row")
  outcome = row.outcome else panic("the row is blank")
  expect row.value == 1300 and outcome.score == Score { landed: 11, spare_fuel_kg: 1977 }
  expect outcome.fates[0] == :splashed and outcome.fates[6] == :skidded
}

test "the rows are flown from the present value outward, each of them once" {
  survey = first_draft_survey(:fumes, 1, :amount, :ten)
  var known = List<Known>(), flown = List<Int>()
  while survey.next_blank(survey.rows(known)) is some(row) {
    known.push(Known(survey.mission, survey.cards_with(row.value)))
    flown.push(row.value)
  }

  expect flown == [100, 90, 80, 70, 60, 50, 40, 30]
}

test "each order has all twenty boosters, lowest first" {
  mission = each(Mission.all)
  descents = mission.descents()
  everyone = List.filled_by(20, i => i + 1)
  expect Order.number.numbers(mission) == everyone
  for order in Order.all { expect order.numbers(mission).sorted() == everyone }

  for i in 1..20 {
    pair = Order.all.map(it => it.numbers(mission)[i - 1..=i].map(number => descents[number - 1]))
    expect pair[1][0].wind < pair[1][1].wind
    expect pair[2][0].fuel < pair[2][1].fuel
    expect pair[3][0].swell < pair[3][1].swell
  }
}

expect Order.fuel.numbers(:fumes)[..3] == [19, 6, 13]

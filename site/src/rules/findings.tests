import ./fate { Fate }
import ./survey { Known }

// Rows with the values 0, 10, 20 and so on. In each, the first boosters are those that land.
fn rows_of(scores: [(Int, Int)]) -> List<Row> {
  List.filled_by(scores.size, row => {
    (landed, spare_fuel_kg) = scores[row]
    fates = List.filled_by(20, i => if i < landed { Fate.landed } else { Fate.skidded })
    Row { value: 10 * row, outcome: Outcome { fates, score: Score { landed, spare_fuel_kg } } }
  })
}

test "the best row has the most landings, and then the most fuel" {
  expect best_row(rows_of([(11, 900), (12, 100), (12, 101), (3, 5000)]), 0) == 2
}

test "a tie goes to the nearest row, and then to the earlier" {
  rows = rows_of([(9, 50), (9, 50), (2, 70), (9, 50), (9, 50)])
  expect List.filled_by(5, present => best_row(rows, present) else 99) == [0, 1, 1, 3, 4]
}

test "if nothing lands, no row is best" {
  rows = rows_of([(0, 0), (0, 0)])
  expect best_row(rows, 1) is none and sum_up(rows, 1, :amount) == :some_never_land(20)
}

test "the run of winning values stops at a losing one, though more win beyond it" {
  rows = rows_of([(20, 9), (19, 9), (20, 1), (20, 2), (20, 3), (19, 9), (20, 7)])
  expect sum_up(rows, each(2, 3, 4), :threshold) == :all_land_between(20, 40)
  expect sum_up(rows, 6, :amount) == :all_land_between(60, 60)
  expect sum_up(rows, 5, :threshold) == :all_land_at(0, Score { landed: 20, spare_fuel_kg: 9 })
}

test "an aim that wins has no run, so the best is named" {
  rows = rows_of([(20, 5), (20, 6), (3, 9)])
  expect sum_up(rows, 0, :aim) == :all_land_at(10, Score { landed: 20, spare_fuel_kg: 6 })
}

test "a booster counts as landing if it does in any row" {
  var rows = rows_of([(19, 5), (1, 5)])
  expect sum_up(rows, 0, :threshold) == :some_never_land(1)
  if edit rows[1].outcome is some(outcome) { outcome.fates.reverse() }
  expect sum_up(rows, 0, :threshold) == :no_value_suits_all
}

test "the findings wait for the last row" {
  cards = missions.Mission.first_light.first_draft()
  lean = Survey { mission: :first_light, cards, position: 1, setting: :amount, step: :ten }
  var known = List<Known>()
  while lean.next_blank(lean.rows(known)) is some(row) {
    expect findings_of(lean, lean.rows(known)) is none
    known.push(Known(lean.mission, lean.cards_with(row.value)))
  }

  expect known.size == 2 and findings_of(lean, lean.rows(known))?.best == 20
}

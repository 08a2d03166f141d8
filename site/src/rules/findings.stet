// What a finished map shows: its best row, and the line that sums it up.
import ./attempt { Score }
import ./missions { fleet_size }
import ./setting { Setting }
import ./survey { Outcome, Row, Survey }

// The summary is the first of these that applies.
pub type Summary =
  | all_land_between(from: Int, to: Int)
  | all_land_at(value: Int, score: Score)
  | no_value_suits_all
  | some_never_land(count: Int)

// `best` is the best row's value.
pub data Findings { best: Int?, summary: Summary }

// There are none until every row has been flown.
pub fn findings_of(survey: Survey, rows: [Row]) -> Findings? {
  require rows.all(row => row.outcome is none or row.flown().fates.size == fleet_size)
  claim (result is none) == any row in rows { row.outcome is none }

  if rows.any(row => row.outcome is none) { return none }
  present = rows.find_where(it => it.value == survey.present()) else panic("no present row")
  Findings {
    best: best_row(rows, present).map(best => rows[best].value),
    summary: sum_up(rows, present, survey.setting),
  }
}

spec fn are_flown(rows: [Row]) -> Bool {
  every row in rows { row.outcome is some(it) and it.fates.size == 20 }
}

// The rows are evenly spaced, so the nearest row has the nearest value.
fn best_row(rows: [Row], present: Size) -> Size? {
  proved require are_flown(rows)
  claim (result is none) == every row in rows { row.flown().score.landed <= 0 }
  claim if result is some(best) {
    best < rows.size
      and rows[best].flown().score.landed > 0
      and every other in 0..rows.size { other == best or outranks(rows, present, best, other) }
  }

  var best: Size? = none
  for at, row in rows {
    score = row.flown().score
    if score.landed <= 0 { continue }
    if best is some(leader) {
      to_beat = rows[leader].flown().score
      if score < to_beat { continue }
      is_nearer = (Int(at) - present).abs() < (Int(leader) - present).abs()
      if score == to_beat and not is_nearer { continue }
    }

    best = at
  }

  best
}

// This doesn't rest on the order of a Score's fields.
spec fn outranks(rows: [Row], present: Int, row: Int, other: Int) -> Bool {
  require are_flown(rows)
  require 0 <= row < rows.size and 0 <= other < rows.size

  (a, b) = (rows[row].flown().score, rows[other].flown().score)
  (near, far) = (max(row - present, present - row), max(other - present, present - other))
  if a.landed != b.landed { return a.landed > b.landed }
  if a.spare_fuel_kg != b.spare_fuel_kg { return a.spare_fuel_kg > b.spare_fuel_kg }
  if near != far { near < far } else { row < other }
}

fn sum_up(rows: [Row], present: Size, setting: Setting) -> Summary {
  proved require are_flown(rows)
  require present < rows.size

  spec has_run = rows[present].flown().score.landed == 20 and setting != :aim
  spec lost = range_list(0, 20).count(i => not rows.any(row => row.flown().fates[i] == :landed))
  spec has_winner = best_row(rows, present) is some(best) and rows[best].flown().score.landed == 20
  claim match result {
    :all_land_between(_, _) => has_run
    :all_land_at(value, score) => not has_run
      and best_row(rows, present) is some(best)
      and score.landed == 20
      and (value, score) == (rows[best].value, rows[best].flown().score)
    :no_value_suits_all => not has_run and not has_winner and lost == 0
    :some_never_land(count) => not has_run and not has_winner and count == lost and count > 0
  }

  claim if result is :all_land_between(from, to) {
    (first, last) = winning_run(rows, present)
    from == rows[first].value and to == rows[last].value
  }

  if setting != :aim and lands_all(rows[present].flown()) {
    (first, last) = winning_run(rows, present)
    return :all_land_between(rows[first].value, rows[last].value)
  }

  if best_row(rows, present) is some(best) and lands_all(rows[best].flown()) {
    return :all_land_at(rows[best].value, rows[best].flown().score)
  }

  var never_land = 0
  for i in 0..fleet_size {
    if rows.all(row => row.flown().fates[i] != :landed) { never_land += 1 }
  }

  if never_land == 0 { :no_value_suits_all } else { :some_never_land(never_land) }
}

fn lands_all(outcome: Outcome) -> Bool { outcome.score.landed == fleet_size }

// The first and last of the unbroken run of rows round this one that land twenty.
fn winning_run(rows: [Row], row: Size) -> (Size, Size) {
  proved require are_flown(rows)
  require row < rows.size and lands_all(rows[row].flown())
  claim result.0 <= row <= result.1 < rows.size

  // A margin that took in a losing value would be worse than none.
  claim every inside in result.0..=result.1 { rows[inside].flown().score.landed == 20 }
  claim result.0 == 0 or rows[result.0 - 1].flown().score.landed != 20
  claim result.1 == rows.size - 1 or rows[result.1 + 1].flown().score.landed != 20

  var first = row, last = row
  while first > 0 and lands_all(rows[first - 1].flown()) { first -= 1 }
  while last + 1 < rows.size and lands_all(rows[last + 1].flown()) { last += 1 }

  (first, last)
}

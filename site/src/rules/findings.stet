// What a finished map shows: its best row, and the line that sums it up.
import ./attempt { Score }
import ./fate { Fate }
import ./missions { fleet_size }
import ./setting { Setting }
import ./survey { Row, Survey }

// A row that has been flown.
pub data Trial { value: Int, fates: List<Fate>, score: Score } where fates.size == fleet_size

// The summary is the first of these that applies.
pub type Summary =
  | all_land_between(from: Int, to: Int)
  | all_land_at(value: Int, score: Score)
  | no_value_suits_all
  | some_never_land(count: Int)

// `best` is the best row's value.
pub data Findings { best: Int?, summary: Summary }

// There are none until every row has been flown.
pub fn findings_of(survey: Survey, rows: [Row]) -> Findings? {
  claim (result is none) == any row in rows { row.outcome is none }

  var trials = List<Trial>()
  for row in rows {
    outcome = row.outcome else return none
    trials.push(Trial { value: row.value, fates: outcome.fates, score: outcome.score })
  }

  present = rows.find_where(it => it.value == survey.present()) else panic("no present row")
  Findings {
    best: best_row(trials, present).map(row => trials[row].value),
    summary: sum_up(trials, present, survey.setting),
  }
}

// The rows are evenly spaced, so the nearest row has the nearest value.
fn best_row(trials: [Trial], present: Size) -> Size? {
  claim (result is none) == every trial in trials { trial.score.landed <= 0 }
  claim if result is some(best) {
    best < trials.size
      and trials[best].score.landed > 0
      and every other in 0..trials.size { other == best or outranks(trials, present, best, other) }
  }

  var best: Size? = none
  for row, trial in trials {
    if trial.score.landed <= 0 { continue }
    if best is some(leader) {
      if trial.score < trials[leader].score { continue }
      is_nearer = (Int(row) - present).abs() < (Int(leader) - present).abs()
      if trial.score == trials[leader].score and not is_nearer { continue }
    }

    best = row
  }

  best
}

// This doesn't rest on the order of a Score's fields.
spec fn outranks(trials: [Trial], present: Int, row: Int, other: Int) -> Bool {
  require 0 <= row < trials.size and 0 <= other < trials.size

  (a, b) = (trials[row].score, trials[other].score)
  (near, far) = (max(row - present, present - row), max(other - present, present - other))
  if a.landed != b.landed { return a.landed > b.landed }
  if a.spare_fuel != b.spare_fuel { return a.spare_fuel > b.spare_fuel }
  if near != far { near < far } else { row < other }
}

fn sum_up(trials: [Trial], present: Size, setting: Setting) -> Summary {
  require present < trials.size

  spec has_run = trials[present].score.landed == 20 and setting != :aim
  spec lost = range_list(0, 20).count(i => not trials.any(trial => trial.fates[i] == :landed))
  spec has_winner = best_row(trials, present) is some(best) and trials[best].score.landed == 20
  claim match result {
    :all_land_between(_, _) => has_run
    :all_land_at(value, score) => not has_run
      and best_row(trials, present) is some(best)
      and score.landed == 20
      and (value, score) == (trials[best].value, trials[best].score)
    :no_value_suits_all => not has_run and not has_winner and lost == 0
    :some_never_land(count) => not has_run and not has_winner and count == lost and count > 0
  }

  claim if result is :all_land_between(from, to) {
    (first, last) = winning_run(trials, present)
    from == trials[first].value and to == trials[last].value
  }

  if setting != :aim and trials[present].lands_all() {
    (first, last) = winning_run(trials, present)
    return :all_land_between(trials[first].value, trials[last].value)
  }

  if best_row(trials, present) is some(best) and trials[best].lands_all() {
    return :all_land_at(trials[best].value, trials[best].score)
  }

  var never_land = 0
  for i in 0..fleet_size {
    if trials.all(trial => trial.fates[i] != :landed) { never_land += 1 }
  }

  if never_land == 0 { :no_value_suits_all } else { :some_never_land(never_land) }
}

fn Trial.lands_all(self) -> Bool { @score.landed == fleet_size }

// The first and last of the unbroken run of rows round this one that land twenty.
fn winning_run(trials: [Trial], row: Size) -> (Size, Size) {
  require row < trials.size and trials[row].lands_all()
  claim result.0 <= row <= result.1 < trials.size

  // A margin that took in a losing value would be worse than none.
  claim every inside in result.0..=result.1 { trials[inside].score.landed == 20 }
  claim result.0 == 0 or trials[result.0 - 1].score.landed != 20
  claim result.1 == trials.size - 1 or trials[result.1 + 1].score.landed != 20

  var first = row, last = row
  while first > 0 and trials[first - 1].lands_all() { first -= 1 }
  while last + 1 < trials.size and trials[last + 1].lands_all() { last += 1 }

  (first, last)
}

// What's kept of one mission between visits.
import json { Json }
import ./attempt { Attempt, Score }
import ./plan { Cards }
import ./worksheet { Source }

pub type Progress {
  pub readonly cards: Cards? = none,
  pub readonly best: Score? = none,
  // The plan that set `best`. A best from before these were kept has none.
  pub readonly best_cards: Cards? = none,
  // The plans that were replaced as a whole, as by a link or by Reset, with the latest last.
  pub readonly set_aside: List<Cards> = [],
}

pub Progress is Json

pub fn Progress.new() -> Progress { Progress {} }

// Leaves out any plan or score that can't be read, and keeps the rest.
pub fn Progress.salvage(saved: json.Node) -> Progress {
  var progress = Progress {
    cards: readable<Cards>(saved.at("cards")),
    best: readable<Score>(saved.at("best")),
    best_cards: readable<Cards>(saved.at("best_cards")),
  }

  items = saved.at("set_aside").as_list() else return progress
  for item in items {
    if readable<Cards>(item) is some(plan) { progress.set_aside.push(plan) }
  }

  progress
}

fn readable<T: Json + Owned>(saved: json.Node) -> T? {
  some(saved.decode<T>()) catch _ { none }
}

spec fn keeps(progress: Progress, plan: Cards) -> Bool {
  progress.cards == some(plan) or progress.set_aside.has(plan)
}

pub fn Progress.save_cards(edit self, cards: Cards, source: Source) {
  claim @cards == some(cards) and @best == old @best and @best_cards == old @best_cards

  // No plan is lost, other than the one that was edited.
  claim every plan: Cards {
    if keeps(old self, plan) and source != :edit_of(plan) { keeps(self, plan) }
  }

  // A replacement, or a change to some other plan such as a shared one, puts the saved plan out of
  // the reach of later edits, even if the new cards are the same.
  claim if old @cards is some(own) and source != :edit_of(own) and source != :revisit {
    @set_aside.has(own)
  }

  // What's been set aside stays so.
  claim every plan in old @set_aside { @set_aside.has(plan) }

  // An ordinary edit sets nothing aside, or the list would grow with each move of a slider.
  claim if old @cards is some(own) and source == :edit_of(own) { @set_aside == old @set_aside }

  // Nor does a first save, or coming back to the saved plan.
  claim if old @cards is none or (source == :revisit and old @cards == some(cards)) {
    @set_aside == old @set_aside
  }

  if @cards is some(saved) and source.sets_aside(saved, cards) {
    @set_aside.retain(plan => plan != saved)
    @set_aside.push(saved)
  }

  @cards = cards
}

pub fn Progress.save_score(edit self, attempt: Attempt) {
  spec flown = attempt.score()
  claim @cards == old @cards and @set_aside == old @set_aside
  claim @best
    == if old @best is some(best) and beats(best, flown) { some(best) } else { some(flown) }

  // An equal score keeps the earlier plan, if there is one.
  spec stands = old @best is some(best)
    and (beats(best, flown) or (best == flown and old @best_cards is not none))
  claim if stands {
    identical(self, old self)
  } else {
    @best_cards is some(kept) and kept == attempt.cards
  }

  // A best is never given a plan that wouldn't score just that if it were flown again.
  claim if not identical(self, old self) and @best_cards is some(kept) {
    if Attempt.new(attempt.mission, kept) returns again { @best == some(again.score()) }
  }

  score = attempt.score()
  if @best is some(best) and (best > score or (best == score and @best_cards is not none)) {
    return
  }

  @best = score
  @best_cards = attempt.cards
}

// More landings win, and then more fuel. This doesn't rest on the order of a Score's fields.
spec fn beats(a: Score, b: Score) -> Bool {
  a.landed > b.landed or (a.landed == b.landed and a.spare_fuel_kg > b.spare_fuel_kg)
}

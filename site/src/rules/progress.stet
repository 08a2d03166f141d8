// What's kept of one mission between visits.
import json { Json }
import ./attempt { Score }
import ./plan { Cards }

pub type Progress { pub readonly cards: Cards? = none, pub readonly best: Score? = none }
pub Progress is Json

pub fn Progress.new() -> Progress { Progress {} }

spec fn keeps(progress: Progress, plan: Cards) -> Bool { progress.cards == some(plan) }

// `edited_from` is the plan that these cards are a change to, if there is one.
pub fn Progress.save_cards(edit self, cards: Cards, edited_from: Cards?) {
  claim @cards == some(cards) and @best == old @best

  // No plan is lost, other than the one that was edited.
  claim every plan: Cards {
    if keeps(old self, plan) and some(plan) != edited_from { keeps(self, plan) }
  }

  @cards = cards
}

pub fn Progress.save_score(edit self, score: Score) { @best = max(score, @best else score) }

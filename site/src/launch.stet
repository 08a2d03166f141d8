// Flies the plan that's on the desk. The replay keeps its own copy of it, so a debrief can still be
// read while the cards are being changed.
import ./desk
import ./logbook
import ./replay
import ./rules/cards { Condition }

pub live is_flown = desk.plan.cards() == replay.attempt.cards

pub fn fly() {
  fly_without_scrolling()
  Window.scroll_into_view("stage")
}

// A slider's later moves are a new step, so that Undo can come back to what was flown.
pub fn fly_without_scrolling() {
  desk.end_slide()
  replay.start(desk.mission, desk.plan.cards(), desk.own_cards is not none)
}

pub fn fly_with(position: Size, until: Condition) {
  desk.set_condition(position, until)
  fly()
}

pub fn fly_best() {
  desk.replace_plan(logbook.best_cards_for(desk.mission) else return)
  fly()
}

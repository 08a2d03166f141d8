// The plan that's being written. The replay keeps its own copy of the last one that was flown, so a
// debrief can still be read while the cards are being changed.
import ./logbook
import ./replay
import ./rules/cards { Card, Condition, Maneuver, fresh_card }
import ./rules/missions { Mission }
import ./rules/plan { Plan }

pub var mission = logbook.last_mission()
pub var plan = Plan(logbook.cards_for(@mission))

pub live is_flown = @plan.cards() == replay.attempt.cards

pub fn open(chosen: Mission) {
  if chosen == @mission { return }
  @mission = chosen
  @plan = Plan(logbook.cards_for(chosen))
  logbook.save_mission(chosen)
  fly()
}

pub fn fly() { replay.start(@mission, @plan.cards()) }

pub fn fly_with(position: Size, until: Condition) {
  row = @plan.rows[position]
  set_card(row.id, Card { ..row.card, until })
  fly()
}

pub fn add_card(maneuver: Maneuver) { change(it => it.add(fresh_card(maneuver))) }

pub fn remove_card(id: Int) { change(it => it.remove(id)) }

pub fn set_card(id: Int, card: Card) { change(it => it.set(id, card)) }

pub fn move_card(from: Size, to: Size) { change(it => it.move(from, to)) }

fn change(make_change: fn(edit Plan)) {
  make_change(edit @plan)
  logbook.save_cards(@mission, @plan.cards())
}

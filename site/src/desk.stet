// The plan that's being written. The replay keeps its own copy of the last one that was flown, so a
// debrief can still be read while the cards are being changed.
import ./replay
import ./rules/cards { Card, Condition, Maneuver, fresh_card }
import ./rules/missions { Mission }
import ./rules/plan { Plan }

pub var mission = Mission.first_light
pub var plan = Plan(@mission.first_draft())

pub live is_flown = @plan.cards() == replay.attempt.cards

pub fn fly() { replay.start(@mission, @plan.cards()) }

pub fn fly_with(position: Size, until: Condition) {
  row = @plan.rows[position]
  set_card(row.id, Card { ..row.card, until })
  fly()
}

pub fn add_card(maneuver: Maneuver) { @plan.add(fresh_card(maneuver)) }

pub fn remove_card(id: Int) { @plan.remove(id) }

pub fn set_card(id: Int, card: Card) { @plan.set(id, card) }

pub fn move_card(from: Size, to: Size) { @plan.move(from, to) }

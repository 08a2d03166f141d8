// The mission that's open and the plan that's being written for it. rules/worksheet.stet has the
// rules for Undo, and for what's saved and set aside.
import ./explorer
import ./logbook
import ./replay
import ./rules/cards { Card, Condition, Maneuver, fresh_card }
import ./rules/missions { Mission }
import ./rules/plan { Cards, Plan }
import ./rules/worksheet { Source, Worksheet }

pub var mission = logbook.last_mission()
var sheet = Worksheet(logbook.cards_for(@mission), logbook.set_aside_for(@mission))

pub live plan = @sheet.plan()
pub live can_undo = @sheet.can_undo()
pub live can_redo = @sheet.can_redo()

// It's none while a shared plan is on show.
pub live own_cards = @sheet.own_cards()

// Otherwise a debrief could offer its change to another mission's plan.
tested claim @mission == replay.attempt.mission

// Starts afresh from what's saved of a mission, with a link's plan on top if there is one.
pub fn load(chosen: Mission, take linked: Plan?) {
  (saved, set_aside) = (logbook.cards_for(chosen), logbook.set_aside_for(chosen))
  @mission = chosen
  @sheet = if linked is some(it) {
    Worksheet.for_link(it, saved, set_aside)
  } else {
    Worksheet(saved, set_aside)
  }
}

pub fn add_card(maneuver: Maneuver) { change(it => it.add(fresh_card(maneuver))) }

pub fn remove_card(id: Int) { change(it => it.remove(id)) }

pub fn set_card(id: Int, card: Card) { change(it => it.set(id, card)) }

pub fn move_card(from: Size, to: Size) { change(it => it.move(from, to)) }

pub fn set_condition(position: Size, until: Condition) {
  slot = @plan.slots[position]
  set_card(slot.id, Card { ..slot.card, until })
}

pub fn slide_amount(id: Int, amount: Int) {
  position = @plan.position(id) else return
  card = Card { ..@plan.slots[position].card, amount }
  change(it => it.set(id, card), slider: id)
}

pub fn end_slide() { @sheet.end_slide() }

pub fn replace_plan(cards: Cards) { finish_step(@sheet.replace_with(cards)) }

pub fn start_over() { replace_plan(@mission.first_draft()) }

pub fn step_back() { finish_step(@sheet.retrace(:back)) }

pub fn step_forward() { finish_step(@sheet.retrace(:forward)) }

fn change(make_change: fn(edit Plan), slider: Int? = none) {
  var changed = copy @plan
  make_change(edit changed)
  finish_step(@sheet.change(changed, slider: slider))
}

// Every step of the worksheet ends here, where the map follows it and it's saved.
fn finish_step(taken: Source?) {
  source = taken else return
  if source is :edit_of(_) { explorer.follow_edit() } else { explorer.close() }
  if @own_cards is some(cards) { logbook.save_cards(@mission, cards, source) }
}

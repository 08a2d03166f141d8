// The plan that's being written. The replay keeps its own copy of the last one that was flown, so a
// debrief can still be read while the cards are being changed.
import ./explorer
import ./logbook
import ./replay
import ./rules/cards { Card, Condition, Maneuver, fresh_card }
import ./rules/missions { Mission }
import ./rules/offer { offer_at }
import ./rules/plan { Cards, Plan }
import ./rules/worksheet { Source, Worksheet }

pub var mission = logbook.last_mission()
var sheet = Worksheet(logbook.cards_for(@mission), logbook.set_aside_for(@mission))

pub live plan = @sheet.plan()
pub live own_cards = @sheet.own_cards()
pub live can_undo = @sheet.can_undo()
pub live can_redo = @sheet.can_redo()
pub live is_flown = @plan.cards() == replay.attempt.cards

// What "Hand over here" would do. It's none while the replay is playing.
pub live offered = if replay.selected is some(number) and not replay.is_playing {
  offer_at(@plan.cards(), replay.attempt, number, replay.tick)
} else {
  none
}

// Otherwise a debrief could offer its change to another mission's plan.
tested claim @mission == replay.attempt.mission

pub fn open(chosen: Mission) {
  if chosen != @mission { arrive_at(chosen, none) }
}

// Someone else's plan isn't saved over the person's own until they change it.
pub fn try_out(chosen: Mission, take cards: Cards) { arrive_at(chosen, Plan(cards)) }

fn arrive_at(chosen: Mission, take linked: Plan?) {
  explorer.close()
  load(chosen, linked)
  logbook.save_mission(chosen)
  fly()
  replay.spare_the_motion()
}

// Another tab's edit shows here too, or the next edit here would take it back. A shared plan that's
// being tried out stays on top, with its cards' ids, and so with its map.
task follow_other_tabs {
  restart on logbook.cards_for(@mission)

  own = @own_cards else return load(@mission, @plan)
  if own != logbook.cards_for(@mission) {
    explorer.close()
    load(@mission, none)
  }
}

// Starts afresh from what's saved of a mission, with a link's plan on top if there is one.
fn load(chosen: Mission, take linked: Plan?) {
  (saved, set_aside) = (logbook.cards_for(chosen), logbook.set_aside_for(chosen))
  @mission = chosen
  @sheet = if linked is some(it) {
    Worksheet.for_link(it, saved, set_aside)
  } else {
    Worksheet(saved, set_aside)
  }
}

pub fn fly() {
  start_replay()
  Window.scroll_into_view("stage")
}

fn start_replay() {
  @sheet.end_slide()
  replay.start(@mission, @plan.cards(), @own_cards is not none)
}

pub fn fly_with(position: Size, until: Condition) {
  set_condition(position, until)
  fly()
}

// This doesn't scroll to the sky, since the person is still at work on the traces.
pub fn hand_over_here() {
  some(:ready(handover)) = @offered else return
  booster = replay.selected
  set_condition(handover.card, handover.until)
  start_replay()
  replay.select(booster)
  replay.go_to(handover.tick)
}

fn set_condition(position: Size, until: Condition) {
  row = @plan.rows[position]
  set_card(row.id, Card { ..row.card, until })
}

pub fn fly_best() {
  replace_plan(logbook.best_cards_for(@mission) else return)
  fly()
}

pub fn add_card(maneuver: Maneuver) { change(it => it.add(fresh_card(maneuver))) }

pub fn remove_card(id: Int) { change(it => it.remove(id)) }

pub fn set_card(id: Int, card: Card) { change(it => it.set(id, card)) }

pub fn move_card(from: Size, to: Size) { change(it => it.move(from, to)) }

pub fn slide_amount(id: Int, amount: Int) {
  position = @plan.position(id) else return
  card = Card { ..@plan.rows[position].card, amount }
  change(it => it.set(id, card), slider: id)
}

pub fn start_over() { replace_plan(@mission.first_draft()) }

pub fn step_back() { finish_step(@sheet.retrace(:back)) }

pub fn step_forward() { finish_step(@sheet.retrace(:forward)) }

fn replace_plan(cards: Cards) { finish_step(@sheet.replace_with(cards)) }

fn change(make_change: fn(edit Plan), slider: Int? = none) {
  var changed = copy @plan
  make_change(edit changed)
  finish_step(@sheet.change(changed, slider: slider))
}

// Every step of the worksheet ends here, where the map follows it and it's saved.
fn finish_step(taken: Source?) {
  source = taken else return
  if source is :edit_of(_) { explorer.follow_edit() } else { explorer.close() }
  if @own_cards is some(cards) { logbook.save_cards(@mission, cards, source) }
}

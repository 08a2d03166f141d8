// The plan that's being written. The replay keeps its own copy of the last one that was flown, so a
// debrief can still be read while the cards are being changed.
import extra/undo
import ./explorer
import ./logbook
import ./replay
import ./rules/cards { Card, Condition, Maneuver, fresh_card }
import ./rules/missions { Mission }
import ./rules/offer { offer_at }
import ./rules/plan { Cards, Plan }
import ./rules/progress { Source }

// How a plan took over from the one before it. Undo and Redo set a plan aside only where that did.
// A `shared` plan is someone else's, from a link, and is never saved.
type Origin = edited | replaced | shared

pub type Version { plan: Plan, origin: Origin = :replaced }

pub var mission = logbook.last_mission()
var current = Version { plan: Plan(logbook.cards_for(@mission)) }
pub var history = saved_history(@mission)

// The id of the card whose slider made the latest change, if one did and it hasn't been flown.
var sliding: Int? = none

pub live plan = @current.plan
pub live is_flown = @plan.cards() == replay.attempt.cards

// What "Hand over here" would do. It's none while the replay is playing.
pub live offered = if replay.selected is some(number) and not replay.is_playing {
  offer_at(@plan.cards(), replay.attempt, number, replay.tick)
} else {
  none
}

// Otherwise a debrief could offer its change to another mission's plan.
tested claim @mission == replay.attempt.mission

pub fn open(chosen: Mission) {
  if chosen != @mission { arrive_at(chosen, none) }
}

// Someone else's plan isn't saved over the person's own until they change it.
pub fn try_out(chosen: Mission, take cards: Cards) { arrive_at(chosen, Plan(cards)) }

fn arrive_at(chosen: Mission, take on_trial: Plan?) {
  explorer.close()
  load(chosen, on_trial)
  logbook.save_mission(chosen)
  fly()
  replay.spare_the_motion()
}

// Another tab's edit shows here too, or the next edit here would take it back. A shared plan that's
// being tried out stays on top, with its cards' ids, and so with its map.
task follow_other_tabs {
  restart on logbook.cards_for(@mission)

  if @current.origin == :shared {
    load(@mission, @plan)
  } else if logbook.cards_for(@mission) != @plan.cards() {
    explorer.close()
    load(@mission, none)
  }
}

fn load(chosen: Mission, take on_trial: Plan?) {
  @mission = chosen
  @current = Version { plan: Plan(logbook.cards_for(chosen)) }
  @history = saved_history(chosen)
  if on_trial is some(tried) {
    origin: Origin = if tried.cards() == logbook.cards_for(chosen) { :replaced } else { :shared }
    @history.record(replace(edit @current, Version { plan: tried, origin }))
  }

  @sliding = none
}

// Undo goes back through the plans that were set aside on earlier visits.
fn saved_history(chosen: Mission) -> undo.History<Version> {
  var steps = undo.History<Version>.new()
  for cards in logbook.set_aside_for(chosen) {
    if cards != logbook.cards_for(chosen) { steps.record(Version { plan: Plan(cards) }) }
  }

  steps
}

pub fn fly() {
  start_replay()
  Window.scroll_into_view("stage")
}

fn start_replay() {
  @sliding = none
  replay.start(@mission, @plan.cards(), @current.origin != :shared)
}

pub fn fly_with(position: Size, until: Condition) {
  set_condition(position, until)
  fly()
}

// This doesn't scroll to the sky, since the person is still at work on the traces.
pub fn hand_over_here() {
  some(:ready(handover)) = @offered else return
  booster = replay.selected
  set_condition(handover.card, handover.until)
  start_replay()
  replay.select(booster)
  replay.go_to(handover.tick)
}

fn set_condition(position: Size, until: Condition) {
  row = @plan.rows[position]
  set_card(row.id, Card { ..row.card, until })
}

pub fn fly_best() {
  replace_plan(logbook.best_cards_for(@mission) else return)
  fly()
}

pub fn add_card(maneuver: Maneuver) { change(it => it.add(fresh_card(maneuver))) }

pub fn remove_card(id: Int) { change(it => it.remove(id)) }

pub fn set_card(id: Int, card: Card) { change(it => it.set(id, card)) }

pub fn move_card(from: Size, to: Size) { change(it => it.move(from, to)) }

// A slider sends every value that it passes, and they make one step of Undo between them.
pub fn set_amount(id: Int, amount: Int) {
  position = @plan.position(id) else return
  before = @plan.cards()
  card = Card { ..@plan.rows[position].card, amount }
  if card == before[position] { return }
  if @sliding != id { begin_edit() }
  @current.plan.set(id, card)
  finish_step(:edit_of(before))
  @sliding = id
}

pub fn start_over() { replace_plan(@mission.first_draft()) }

pub fn step_back() {
  source: Source = if @current.origin == :edited { :edit_of(@plan.cards()) } else { :revisit }
  if @history.undo(edit @current) { finish_step(source) }
}

pub fn step_forward() {
  before = @plan.cards()
  if @history.redo(edit @current) {
    finish_step(if @current.origin == :edited { :edit_of(before) } else { :revisit })
  }
}

// If these cards are only on show from a link, they still have to replace the person's own.
fn replace_plan(cards: [Card]) {
  if cards == @plan.cards() and @current.origin != :shared { return }
  @history.record(replace(edit @current, Version { plan: Plan(cards) }))
  finish_step(:replacement)
}

fn change(make_change: fn(edit Plan)) {
  before = @plan.cards()
  var changed = copy @plan
  make_change(edit changed)

  // Two cards that are alike can swap places without changing the plan.
  is_edit = changed.cards() != before
  if is_edit { begin_edit() }
  @current.plan = changed
  if is_edit { finish_step(:edit_of(before)) }
}

// A change makes a shared plan the person's own, even if they then undo it.
fn begin_edit() {
  if @current.origin == :shared { @current.origin = :replaced }
  @history.record(@current)
  @current.origin = :edited
}

fn finish_step(source: Source) {
  @sliding = none
  if source is :edit_of(_) { explorer.follow_edit() } else { explorer.close() }
  if @current.origin != :shared { logbook.save_cards(@mission, @plan.cards(), source) }
}

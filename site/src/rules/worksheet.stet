// The plan in the editor, with its Undo and Redo. This file decides what's saved and what's set
// aside, and there are two rules.
//
// - After each step, the plan on show is saved, unless it's a shared one (`Worksheet.own_cards`).
// - The plan that was saved until then is set aside if the step replaced it, and not if the step
//   edited it (`Source.sets_aside`).
//
// Each step returns its Source, or none if it leaves nothing new to save.
import extra/undo
import ./plan { Cards, Plan }

// How some cards came to be in the editor.
pub type Source =
  // A part of these other cards was changed, or such a change was undone or redone.
  | edit_of(Cards)
  // They took over as a whole, from a link, Reset or "Fly my best".
  | replacement
  // They've come back as a whole, from the logbook or by an Undo or a Redo of a replacement.
  | revisit

// Whether saving `cards` from this source sets aside the plan that's `saved` now.
pub fn Source.sets_aside(self, saved: Cards, cards: Cards) -> Bool {
  match self {
    // What was edited may not be the saved plan, but a shared one.
    :edit_of(edited) => edited != saved
    :replacement => true
    // Coming back to the saved plan, from a look at a shared one, replaces nothing.
    :revisit => cards != saved
  }
}

data Version {
  plan: Plan,
  // How it followed the version before it.
  source: Source,
  // It's someone else's, from a link, and hasn't been changed here.
  is_shared: Bool = false,
  // The id of the card whose slider made it, while that slider's next moves still count as part of
  // the same step.
  slider: Int? = none,
}

pub type Worksheet { current: Version, history: undo.History<Version> }

// Undo goes back from the saved plan through those that have been set aside.
pub fn Worksheet.new(saved: Cards, set_aside: [Cards]) -> Worksheet {
  var history = undo.History<Version>.new()
  for cards in set_aside {
    if cards != saved {
      history.record(Version { plan: Plan(cards), source: :revisit })
    }
  }

  Worksheet { current: Version { plan: Plan(saved), source: :revisit }, history }
}

// A link's plan goes on top of those. If it's the same as the saved plan, it's the person's own.
pub fn Worksheet.for_link(take plan: Plan, saved: Cards, set_aside: [Cards]) -> Worksheet {
  var sheet = Worksheet(saved, set_aside)
  sheet.push(Version { is_shared: plan.cards() != saved, plan, source: :replacement })
  sheet
}

pub fn Worksheet.plan(self) -> read Plan { @current.plan }

// The cards to save, which are also the only ones that can set a best. A shared plan has none.
pub fn Worksheet.own_cards(self) -> Cards? {
  if @current.is_shared { none } else { @current.plan.cards() }
}

pub fn Worksheet.can_undo(self) -> Bool { @history.can_undo() }

pub fn Worksheet.can_redo(self) -> Bool { @history.can_redo() }

// A slider sends every value that it passes. With its card's id as `slider`, they make one step of
// Undo between them.
pub fn Worksheet.change(edit self, take changed: Plan, slider: Int? = none) -> Source? {
  before = @current.plan.cards()

  // Two cards that are alike can swap places without changing the plan.
  if changed.cards() == before {
    @current.plan = changed
    return none
  }

  // A change makes a shared plan the person's own, even if they then undo it.
  @current.is_shared = false
  next = Version { plan: changed, source: :edit_of(before), slider }
  if slider is not none and slider == @current.slider { @current = next } else { @push(next) }
  @current.source
}

// The next move of any slider starts a new step.
pub fn Worksheet.end_slide(edit self) { @current.slider = none }

// If these cards are only on show from a link, they still have to replace the person's own.
pub fn Worksheet.replace_with(edit self, cards: Cards) -> Source? {
  if @own_cards() == some(cards) { return none }
  @push(Version { plan: Plan(cards), source: :replacement })
  @current.source
}

pub type Direction = back | forward

// Undo or Redo. Either way over an edit is an edit, and either way over a replacement is a revisit.
pub fn Worksheet.retrace(edit self, direction: Direction) -> Source? {
  left = copy @current
  has_moved = match direction {
    :back => @history.undo(edit @current)
    :forward => @history.redo(edit @current)
  }

  if not has_moved { return none }
  @end_slide()

  // It's the later of the two versions that says what the step between them was.
  crossed = if direction == :back { left.source } else { @current.source }
  if crossed is :edit_of(_) { :edit_of(left.plan.cards()) } else { :revisit }
}

fn Worksheet.push(edit self, take next: Version) { @history.record(replace(edit @current, next)) }

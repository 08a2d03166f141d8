import ./cards { at_least, coast }

fn cards_of(seconds: Int) -> Cards { [coast(at_least(:clock, seconds))] }

fn plan_of(seconds: Int) -> Plan { Plan(cards_of(seconds)) }

test "an edit's Undo and Redo are edits of the plan that they leave" {
  var sheet = Worksheet(cards_of(1), [])
  expect sheet.change(plan_of(1)) is none and not sheet.can_undo()
  expect sheet.change(plan_of(2)) == :edit_of(cards_of(1))
  expect sheet.retrace(:back) == :edit_of(cards_of(2))
  expect sheet.retrace(:back) is none
  expect sheet.retrace(:forward) == :edit_of(cards_of(1))
}

test "a replacement's Undo and Redo are revisits, even if it came after an edit" {
  var sheet = Worksheet(cards_of(1), [])
  _ = sheet.change(plan_of(2))
  expect sheet.replace_with(cards_of(2)) is none
  expect sheet.replace_with(cards_of(3)) == :replacement
  expect sheet.retrace(:back) == :revisit and sheet.retrace(:forward) == :revisit
}

test "Undo goes back through the plans that were set aside, other than the saved one" {
  var sheet = Worksheet(cards_of(2), [cards_of(1), cards_of(2), cards_of(3)])
  for seconds in [3, 1] {
    expect sheet.retrace(:back) == :revisit and sheet.own_cards() == some(cards_of(seconds))
  }

  expect not sheet.can_undo()
}

test "a shared plan has no cards to save until it's changed, and has from then on" {
  var sheet = Worksheet.for_link(plan_of(7), cards_of(1), [])
  for direction in Direction.all { _ = sheet.retrace(direction) }

  expect sheet.own_cards() is none
  _ = sheet.change(plan_of(8))
  _ = sheet.retrace(:back)
  expect sheet.own_cards() == some(cards_of(7))
}

type Interruption = nothing | flight | other_slider | other_edit | undo_and_redo

test "a slider's moves are one step, unless something comes between them" {
  var sheet = Worksheet(cards_of(1), [])
  _ = sheet.change(plan_of(2), slider: 0)
  interruption = each(Interruption.all)
  match interruption {
    :nothing => {}
    :flight => sheet.end_slide()
    :other_slider => _ = sheet.change(plan_of(3), slider: 1)
    :other_edit => _ = sheet.change(plan_of(3))
    :undo_and_redo => for direction in Direction.all { _ = sheet.retrace(direction) }
  }

  before = sheet.own_cards()
  _ = sheet.change(plan_of(4), slider: 0)
  _ = sheet.retrace(:back)
  expect sheet.own_cards() == if interruption == :nothing { some(cards_of(1)) } else { before }
}

import test_tabs { BrowserTab }
import ./edits { Edit, make }
import ./helpers { enter, first_draft_link, open_page, saved_progress }

with test_tabs

test "the values that a slider passes aren't kept for a later visit" {
  tab = open_page()
  for throttle in ["90", "80", "70"] { tab.type("Card 3 throttle", throttle) }

  tab.reload()
  expect tab.value("Card 3 throttle") == "70" and tab.is_disabled("Undo")
}

test "a plan that's undone isn't kept for a later visit" {
  tab = open_page()
  for threshold in ["2400", "900"] { enter(tab, "Card 1 threshold", threshold) }

  tab.click("Undo")
  tab.reload()
  expect tab.value("Card 1 threshold") == "2400" and tab.is_disabled("Undo")
}

test "a slider that passes through a plan that was set aside keeps nothing more" {
  tab = open_page()
  tab.type("Card 3 throttle", "90")
  tab.click("Reset")
  for throttle in ["91", "90", "89"] { tab.type("Card 3 throttle", throttle) }

  tab.reload()
  tab.click("Undo")
  expect tab.value("Card 3 throttle") == "90" and tab.is_disabled("Undo")
}

// An edit in First light by every control that changes a part of the plan.
const every_edit: List<Edit> = [
  :slide("Card 3 throttle", ["90", "80"]),
  :enter("Card 1 threshold", "2400"),
  :choose("Card 1 gauge", "clock"),
  :choose("Card 1 comparison", "at_least"),
  :choose("Card 3 aim", "straight up"),
  :click("Add Coast"),
  :click("Remove card 2"),
  :move_first_card,
  :take_remedy,
  :hand_over_at(50),
  :fly_row(1, "1,250 m"),
]

// Makes an edit, undoes it and redoes it. Each has to be saved, and to set nothing aside.
fn expect_ordinary(tab: BrowserTab, change: Edit) {
  before = saved_progress(tab, :first_light)
  make(tab, change)
  edited = saved_progress(tab, :first_light)
  expect edited.cards != before.cards and edited.set_aside == before.set_aside
  for (button, cards) in [("Undo", before.cards), ("Redo", edited.cards)] {
    tab.click(button)
    after = saved_progress(tab, :first_light)
    expect after.cards == cards and after.set_aside == before.set_aside
  }
}

test "no ordinary edit sets a plan aside, and nor does its Undo or its Redo" {
  set_time_limit(120s)
  tab = open_page()

  // The first draft isn't saved until it's changed, so there would be nothing to set aside.
  enter(tab, "Card 1 threshold", "1200")
  expect_ordinary(tab, each(every_edit))
}

test "an edit from or to a plan that was once set aside is as ordinary as any other" {
  set_time_limit(120s)
  tab = open_page()
  change = each(every_edit)
  enter(tab, "Card 1 threshold", "1200")
  make(tab, change)
  tab.click("Reset")
  enter(tab, "Card 1 threshold", "1200")
  for button in ["Reset", "Undo"] { tab.click(button) }

  expect_ordinary(tab, change)
}

// The plan that's saved has to be set aside by `take_over`, which brings a shared one to match it.
fn expect_kept(tab: BrowserTab, link: Str, take_over: fn()) {
  own = saved_progress(tab, :first_light).cards else panic("nothing was saved")
  tab.visit(link)
  take_over()
  expect saved_progress(tab, :first_light).cards == some(own)
  enter(tab, "Card 1 threshold", "77")
  expect saved_progress(tab, :first_light).set_aside == [own]
}

test "a person's own plan is set aside by any edit that makes a shared one the same" {
  set_time_limit(120s)
  tab = open_page()
  change = each(every_edit)
  make(tab, change)
  expect_kept(tab, first_draft_link, () => make(tab, change))
}

test "a person's own plan is set aside by any replacement of a shared one, even by the same" {
  set_time_limit(120s)
  tab = open_page()
  for button in ["Skip to the end", "Add Coast", "Undo"] { tab.click(button) }

  button = each("Reset", "Fly my best")
  expect_kept(tab, first_draft_link.replace("1300", "1200"), () => tab.click(button))
}

// Which plans are set aside, so that Undo can bring them back on a later visit, and which aren't.
import test_tabs { BrowserTab }
import ./edits { Edit, make }
import ./helpers {
  copy_fragment, enter, first_draft_link, fly_at, fly_the_plan, my_best, open_debrief, open_mission,
  open_page, saved_progress,
}

with test_tabs

// Ordinary edits, which set nothing aside.

test "the values that a slider passes aren't kept for a later visit" {
  tab = open_page()
  for throttle in ["90", "80", "70"] { tab.type("Card 3 throttle", throttle) }

  tab.reload()
  expect tab.value("Card 3 throttle") == "70" and tab.is_disabled("Undo")
}

test "a plan that's undone isn't kept for a later visit" {
  tab = open_page()
  for threshold in ["2400", "900"] { enter(tab, "Card 1 threshold", threshold) }

  tab.click("Undo")
  tab.reload()
  expect tab.value("Card 1 threshold") == "2400" and tab.is_disabled("Undo")
}

test "a slider that passes through a plan that was set aside keeps nothing more" {
  tab = open_page()
  tab.type("Card 3 throttle", "90")
  tab.click("Reset")
  for throttle in ["91", "90", "89"] { tab.type("Card 3 throttle", throttle) }

  tab.reload()
  tab.click("Undo")
  expect tab.value("Card 3 throttle") == "90" and tab.is_disabled("Undo")
}

// An edit in First light by every control that changes a part of the plan.
const every_edit: List<Edit> = [
  :slide("Card 3 throttle", ["90", "80"]),
  :enter("Card 1 threshold", "2400"),
  :choose("Card 1 gauge", "clock"),
  :choose("Card 1 comparison", "at_least"),
  :choose("Card 3 aim", "straight up"),
  :click("Add Coast"),
  :click("Remove card 2"),
  :move_first_card,
  :take_remedy,
  :hand_over_at(50),
  :fly_row(1, "1,250 m"),
]

// Makes an edit, undoes it and redoes it. Each has to be saved, and to set nothing aside.
fn expect_ordinary(tab: BrowserTab, change: Edit) {
  before = saved_progress(tab, :first_light)
  make(tab, change)
  edited = saved_progress(tab, :first_light)
  expect edited.cards != before.cards and edited.set_aside == before.set_aside
  for (button, cards) in [("Undo", before.cards), ("Redo", edited.cards)] {
    tab.click(button)
    after = saved_progress(tab, :first_light)
    expect after.cards == cards and after.set_aside == before.set_aside
  }
}

test "no ordinary edit sets a plan aside, and nor does its Undo or its Redo" {
  set_time_limit(120s)
  tab = open_page()

  // The first draft isn't saved until it's changed, so there would be nothing to set aside.
  enter(tab, "Card 1 threshold", "1200")
  expect_ordinary(tab, each(every_edit))
}

test "an edit from or to a plan that was once set aside is as ordinary as any other" {
  set_time_limit(120s)
  tab = open_page()
  change = each(every_edit)
  enter(tab, "Card 1 threshold", "1200")
  make(tab, change)
  tab.click("Reset")
  enter(tab, "Card 1 threshold", "1200")
  for button in ["Reset", "Undo"] { tab.click(button) }

  expect_ordinary(tab, change)
}

test "a link that holds one's present plan is one's own, so editing it sets nothing aside" {
  tab = open_page()
  enter(tab, "Card 1 threshold", "2400")
  fragment = copy_fragment(tab)
  expect tab.is_visible("A link to this plan has been copied.")
  tab.visit("/#{fragment}")
  tab.click("Skip to the end")
  expect my_best(tab) == "20 landed, with 2,002 kg left on average."
  enter(tab, "Card 1 threshold", "900")
  tab.reload()
  expect tab.value("Card 1 threshold") == "900" and tab.is_disabled("Undo")
}

test "ordinary edits set nothing aside, even after a look at a shared plan" {
  tab = open_page()
  enter(tab, "Card 1 threshold", "2400")
  if each(false, true) {
    tab.visit(first_draft_link)
    for button in ["Undo", "Redo", "Undo"] { tab.click(button) }
  }

  enter(tab, "Card 1 threshold", "900")
  tab.reload()
  expect tab.value("Card 1 threshold") == "900" and tab.is_disabled("Undo")
}

// Replacements, which set aside the plan that was saved.

type Takeover = edited_link | slid_link | two_links | link_then_reset | link_undone_redone | reset
type Absence = reload | other_mission | another_link

fn open_link(tab: BrowserTab, seconds: Int) {
  tab.visit("/#first_light~burn.50.upright.clock.at_least.{seconds}")
}

fn take_over(tab: BrowserTab, how: Takeover) {
  if how != :reset { open_link(tab, 7) }
  match how {
    :edited_link => tab.click("Add Coast")
    :slid_link => for throttle in ["60", "70"] { tab.type("Card 1 throttle", throttle) }
    :two_links => {
      tab.click("Add Coast")
      open_link(tab, 8)
      tab.click("Add Lean")
    }
    :link_undone_redone => for button in ["Add Coast", "Undo", "Undo", "Redo"] { tab.click(button) }
    :link_then_reset | :reset => tab.click("Reset")
  }
}

fn go_away(tab: BrowserTab, how: Absence) {
  match how {
    :reload => tab.reload()
    :other_mission => for number in [2, 1] { open_mission(tab, number) }
    :another_link => open_link(tab, 9)
  }
}

// Presses Undo until the first card has this threshold, and says whether it came to.
fn undo_to(tab: BrowserTab, threshold: Str) -> Bool {
  while tab.value("Card 1 threshold") != threshold and tab.is_enabled("Undo") { tab.click("Undo") }

  tab.value("Card 1 threshold") == threshold
}

test "whatever takes the place of a person's plan, Undo can bring it back on a later visit" {
  set_time_limit(120s)
  tab = open_page()
  enter(tab, "Card 1 threshold", "2400")
  take_over(tab, each(Takeover.all))
  go_away(tab, each(Absence.all))
  expect undo_to(tab, "2400")
}

test "going back to a plan that was set aside doesn't lose the one that took its place" {
  tab = open_page()
  enter(tab, "Card 1 threshold", "2400")
  tab.click("Reset")
  enter(tab, "Card 1 threshold", "2000")
  for threshold in ["2400", "2000"] {
    tab.reload()
    tab.click("Undo")
    expect tab.value("Card 1 threshold") == threshold
  }
}

test "Undo and Redo across a replacement lose neither the plan before it nor the one after" {
  set_time_limit(120s)
  tab = open_page()
  enter(tab, "Card 1 threshold", "2400")
  if each(true, false) { open_link(tab, 7) } else { tab.click("Reset") }

  // A shared plan is saved only once it's been changed.
  for button in ["Add Coast", "Undo"] { tab.click(button) }

  replacement = tab.value("Card 1 threshold")
  tab.click("Undo")
  if each(true, false) { tab.click("Redo") }
  tab.reload()
  shown = tab.value("Card 1 threshold")
  tab.click("Undo")
  expect [shown, tab.value("Card 1 threshold")].sorted() == ["2400", replacement].sorted()
}

test "Undo brings back a person's own plan after a shared one was changed, even after a reload" {
  tab = open_page()
  enter(tab, "Card 1 threshold", "2400")
  tab.visit("/#first_light~coast.0.upright.clock.at_least.7")
  tab.click("Add Burn")
  tab.reload()
  expect tab.is_enabled("Undo")
  tab.click("Undo")
  expect tab.value("Card 1 threshold") == "2400"
}

test "a plan that a sleeping tab never heard of is set aside, and not lost" {
  tab = open_page()
  enter(tab, "Card 1 threshold", "2000")
  text = tab.stored(:local, "logbook") else panic("nothing was saved")
  tab.store(
    :local,
    "logbook",
    text.replace(`"threshold":2000`, `"threshold":2400`),
    is_heard: false,
  )
  tab.click("Add Coast")
  tab.reload()
  expect undo_to(tab, "2400")
}

test "Fly my best brings back the winning plan, and sets aside the one that it replaces" {
  set_time_limit(120s)
  tab = open_page()
  expect fly_at(tab, "2400") == "20" and fly_at(tab, "900") == "7"
  tab.reload()
  tab.click("Fly my best")
  expect tab.value("Card 1 threshold") == "2400" and tab.is_visible("Pause")
  tab.click("Skip to the end")
  expect tab.is_visible("All twenty landed, with 2,002 kg left on average!")
  tab.reload()
  tab.click("Undo")
  expect tab.value("Card 1 threshold") == "900"
}

type OnShow = own_plan | friends_link | link_to_my_best | pressed_before | undone | edited_best

test "whatever is on show, Fly my best saves the best plan and costs no other" {
  set_time_limit(120s)
  tab = open_page()
  expect fly_at(tab, "2400") == "20"
  best_fragment = copy_fragment(tab)
  enter(tab, "Card 1 threshold", "900")
  on_show = each(OnShow.all)
  match on_show {
    :own_plan => {}
    :friends_link => tab.visit("/#first_light~coast.0.upright.clock.at_least.7")
    :link_to_my_best => tab.visit("/#{best_fragment}")
    :pressed_before => tab.click("Fly my best")
    :undone => for button in ["Fly my best", "Undo"] { tab.click(button) }
    :edited_best => {
      tab.click("Fly my best")
      enter(tab, "Card 1 threshold", "2000")
    }
  }

  tab.click("Fly my best")
  tab.reload()
  var found: List<Text> = [tab.value("Card 1 threshold")]
  while tab.is_enabled("Undo") {
    tab.click("Undo")
    found.push(tab.value("Card 1 threshold"))
  }

  expect found.join(" ") == if on_show == :edited_best { "2400 2000 900" } else { "2400 900" }
}

// A shared plan that comes to match a person's own still sets theirs aside.

test "a person's own plan is kept though a shared one is typed to match it" {
  tab = open_page()
  enter(tab, "Card 1 threshold", "2400")
  tab.visit(first_draft_link)
  enter(tab, "Card 1 threshold", "2400")
  last = each("1300", "900")
  if last == "1300" { tab.click("Undo") } else { enter(tab, "Card 1 threshold", last) }
  tab.reload()
  expect tab.value("Card 1 threshold") == last and tab.is_enabled("Undo")
  tab.click("Undo")
  expect tab.value("Card 1 threshold") == "2400"
}

test "a person's own plan is kept though a shared one's slider passes through it" {
  tab = open_page()
  enter(tab, "Card 1 threshold", "2400")
  tab.visit(first_draft_link.replace("1300", "2400").replace("lean.20", "lean.21"))
  for _ in 0..3 { tab.press_in("Card 2 angle", "left") }

  tab.reload()
  expect tab.value("Card 2 angle") == "18" and tab.is_enabled("Undo")
  tab.click("Undo")
  expect tab.value("Card 2 angle") == "20" and tab.value("Card 1 threshold") == "2400"
}

test "a person's own plan is kept though Hand over here makes a shared one match it" {
  set_time_limit(120s)
  tab = open_page()
  for is_shared in [false, true] {
    if is_shared { tab.visit(first_draft_link) }
    fly_the_plan(tab)
    open_debrief(tab, 1, tick: 50)
    tab.click("Hand over here")
    expect tab.value("Card 1 threshold") == "2157"
  }

  tab.click("Undo")
  for number in [2, 1] { open_mission(tab, number) }

  expect tab.value("Card 1 threshold") == "1300" and tab.is_enabled("Undo")
  tab.click("Undo")
  expect tab.value("Card 1 threshold") == "2157"
}

// The plan that's saved has to be set aside by `take_over`, which brings a shared one to match it.
fn expect_kept(tab: BrowserTab, link: Str, take_over: fn()) {
  own = saved_progress(tab, :first_light).cards else panic("nothing was saved")
  tab.visit(link)
  take_over()
  expect saved_progress(tab, :first_light).cards == some(own)
  enter(tab, "Card 1 threshold", "77")
  expect saved_progress(tab, :first_light).set_aside == [own]
}

test "a person's own plan is set aside by any edit that makes a shared one the same" {
  set_time_limit(120s)
  tab = open_page()
  change = each(every_edit)
  make(tab, change)
  expect_kept(tab, first_draft_link, () => make(tab, change))
}

test "a person's own plan is set aside by any replacement of a shared one, even by the same" {
  set_time_limit(120s)
  tab = open_page()
  for button in ["Skip to the end", "Add Coast", "Undo"] { tab.click(button) }

  button = each("Reset", "Fly my best")
  expect_kept(tab, first_draft_link.replace("1300", "1200"), () => tab.click(button))
}

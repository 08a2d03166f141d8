import test_tabs { BrowserTab, css }
import ./helpers {
  best_row, enter, explore, extent, move_first_card_down, open_mission, open_page, present_row,
  score_at, summary, text_of,
}

with test_tabs

// The card that the map is of, or nothing if it's closed.
fn subject(tab: BrowserTab) -> Text { text_of(tab, ".map h2") }

fn step(tab: BrowserTab) -> Text { text_of(tab, ".map [aria-pressed=true]") }

test "the map follows its card as others go, and closes with its card or at a Reset" {
  set_time_limit(120s)
  tab = open_page()
  _ = explore(tab, 3)
  expect extent(tab) == "21 from 5 m/s to 25 m/s" and score_at(tab, "15 m/s") == "11/1,977"

  // Nothing is left of the old plan's map, even before the new one's first row is ready.
  tab.click("Remove card 1")
  expect subject(tab) == "2. Burn" and tab.count(css(".fates [data-fate]")) == 0
  expect summary(tab) == "All twenty land at every value tried from 5 to 24 m/s."
  expect score_at(tab, "15 m/s") == "20/1,942" and best_row(tab) == "24 m/s: 20/2,249"

  tab.click("Remove card 2")
  expect subject(tab) == ""
  tab.click("Explore card 1")
  expect subject(tab) == "1. Lean"
  tab.click("Reset")
  expect subject(tab) == ""
}

test "edits that come while it's being worked out, and their Undo, leave no row of another plan" {
  set_time_limit(120s)
  tab = open_page()
  tab.click("Explore card 1")
  for throttle in ["90", "60", "30"] {
    test_tabs.wait(25ms)
    tab.type("Card 3 throttle", throttle)
  }

  expect summary(tab) == "20 boosters land in no row."
  tab.click("Undo")
  expect summary(tab) == "8 boosters land in no row." and present_row(tab) == "1,300 m: 11/1,977"
  tab.click("Redo")
  expect summary(tab) == "20 boosters land in no row."
}

test "the map stays with its card through a move, its Undo and its Redo" {
  tab = open_page()
  tab.click("Explore card 1")
  move_first_card_down(tab)
  expect subject(tab) == "2. Coast"
  tab.click("Undo")
  expect subject(tab) == "1. Coast"
  tab.click("Redo")
  expect subject(tab) == "2. Coast"
}

test "the step starts afresh for a new setting or gauge, and for nothing else" {
  tab = open_page()
  for button in ["Explore card 2", "Step 100"] { tab.click(button) }

  enter(tab, "Card 2 threshold", "700")
  tab.type("Card 2 comparison", "at_least")
  tab.type("Card 1 gauge", "clock")
  tab.click("Explore card 2")
  expect step(tab) == "100"
  tab.type("Card 2 gauge", "drift")
  expect step(tab) == "1"
  tab.click("Undo")
  expect step(tab) == "10"
  tab.type("Setting", "angle")
  expect step(tab) == "1"

  // The gauge is no part of an angle's map.
  tab.click("Step 100")
  tab.type("Card 2 gauge", "fuel")
  expect step(tab) == "100"
  tab.click("Explore card 3")
  expect tab.value("Setting") == "threshold" and step(tab) == "1"
}

test "a map whose card has gone doesn't come back with it, or with a card that gets its id" {
  tab = open_page()
  for button in ["Add Lean", "Explore card 4", "Undo", each("Redo", "Add Burn")] {
    tab.click(button)
  }

  expect tab.count(css(".phase")) == 5 and subject(tab) == ""
}

// Every way in which the plan is replaced as a whole.
type Replacement = reset | undo_reset | redo_reset | fly_best | link | mission | other_tab

test "the map closes when the plan is replaced, however that's done" {
  set_time_limit(120s)
  tab = open_page()
  tab.click("Skip to the end")
  enter(tab, "Card 1 threshold", "1200")
  how = each(Replacement.all)
  if how is :undo_reset | :redo_reset { tab.click("Reset") }
  if how == :redo_reset { tab.click("Undo") }
  tab.click("Explore card 1")
  expect subject(tab) == "1. Coast"
  match how {
    :reset => tab.click("Reset")
    :undo_reset => tab.click("Undo")
    :redo_reset => tab.click("Redo")
    :fly_best => tab.click("Fly my best")
    :link => tab.visit("/#first_light~coast.0.upright.clock.at_least.7")
    :mission => open_mission(tab, 2)
    :other_tab => enter(open_page(), "Card 2 threshold", "650")
  }

  expect subject(tab) == ""
}

test "another tab's edit leaves a shared plan's map on its card" {
  coast = "~coast.0.upright.clock.at_least.7"
  tab = open_page("/#first_light{coast}{coast}")
  tab.click("Explore card 1")
  move_first_card_down(tab)
  expect subject(tab) == "2. Coast"
  enter(open_page(), "Card 2 threshold", "650")
  expect subject(tab) == "2. Coast"
}

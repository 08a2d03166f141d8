import test_tabs { css }
import ./edits { Edit, make }
import ./helpers {
  enter, fly_to_the_end, headings, move_first_card_down, open_mission, open_page, text_of,
}

with test_tabs

test "leaning earlier lands all twenty, even if Fly is clicked straight from the field" {
  tab = open_page()
  tab.type("Card 1 threshold", "2400")
  expect fly_to_the_end(tab) == "20"
}

test "a change isn't flown until it's asked for" {
  tab = open_page()
  tab.click("Skip to the end")
  tab.type("Card 3 throttle", "25")
  expect tab.is_visible("25%") and tab.is_visible("Fly the new plan")
  expect text_of(tab, ".scoreboard strong") == "11"
  expect fly_to_the_end(tab) == "0" and tab.is_visible("Fly it again")
}

test "the card that's in control says how many boosters are on it" {
  tab = open_page()
  expect text_of(tab, ".active h3, .flying") == "1. Coast | 20 flying"
  tab.type("Flight time", "170")
  expect text_of(tab, ".active h3, .flying") == "3. Burn | 20 flying"

  // Once the cards have changed, they no longer describe the replay.
  tab.click("Remove card 1")
  expect text_of(tab, ".flying") == ""
}

test "a new gauge brings a threshold and a comparison that suit it" {
  tab = open_page()
  tab.type("Card 1 gauge", "clock")
  expect tab.value("Card 1 comparison") == "at_least" and tab.value("Card 1 threshold") == "10"
}

test "a threshold that's off the gauge is brought back onto it, and a blank one is ignored" {
  tab = open_page()
  enter(tab, "Card 1 threshold", "")
  expect fly_to_the_end(tab) == "11" and tab.value("Card 1 threshold") == "1300"
  enter(tab, "Card 1 threshold", "99999")
  expect tab.value("Card 1 threshold") == "5000"
  expect tab.is_visible("The altitude gauge runs from 0 to 5,000 m.")
}

test "cards can be moved with the keyboard" {
  tab = open_page()
  move_first_card_down(tab)
  expect headings(tab) == "1. Lean | 2. Coast | 3. Burn | 4. Descend"
  expect tab.value("Card 2 threshold") == "1300"
}

test "a card can be dragged by its handle, as one step of Undo" {
  tab = open_page()
  tab.drag(css(".cards li:nth-child(1) > button"), css(".cards li:nth-child(2) > button"))
  expect headings(tab) == "1. Lean | 2. Coast | 3. Burn | 4. Descend"
  expect fly_to_the_end(tab) == "20"
  expect tab.is_visible("All twenty landed, with 1,942 kg left on average!")
  tab.click("Undo")
  expect headings(tab) == "1. Coast | 2. Lean | 3. Burn | 4. Descend" and tab.is_disabled("Undo")
}

test "a plan can be emptied, flown, and filled to its limit" {
  tab = open_page()
  for _ in 0..4 { tab.click("Remove card 1") }

  expect text_of(tab, ".editor .note") == "With no cards, the boosters just fall. Add one below."
  expect fly_to_the_end(tab) == "0"
  for _ in 0..8 { tab.click("Add Burn") }

  expect tab.is_disabled("Add Coast") and tab.is_visible("A plan holds at most 8 cards.")
  expect tab.is_visible("When the last card hands over, the engine shuts down.")
}

test "a slider's whole drag is one step of Undo" {
  tab = open_page()
  for throttle in ["90", "80", "70"] { tab.type("Card 3 throttle", throttle) }

  tab.click("Remove card 1")
  tab.click("Undo")
  expect tab.value("Card 3 throttle") == "70"
  tab.click("Undo")
  expect tab.value("Card 3 throttle") == "100" and tab.is_disabled("Undo")
  tab.click("Redo")
  tab.reload()
  expect tab.value("Card 3 throttle") == "70"
}

test "Undo brings back a throttle that was flown, after the same slider is moved again" {
  tab = open_page()
  tab.type("Card 3 throttle", "90")
  tab.click("Fly the new plan")
  tab.type("Card 3 throttle", "50")
  tab.click("Undo")
  expect tab.value("Card 3 throttle") == "90"
}

// For each kind of control in On fumes, an edit to make before a flight, and another for after it.
const turns: List<(Edit, Edit)> = [
  (:slide("Card 1 angle", ["10"]), :slide("Card 1 angle", ["5"])),
  (:enter("Card 1 threshold", "700"), :enter("Card 1 threshold", "800")),
  (:choose("Card 1 gauge", "clock"), :choose("Card 1 gauge", "fuel")),
  (:choose("Card 2 aim", "straight up"), :choose("Card 2 aim", "against the drift")),
  (:click("Add Coast"), :click("Add Coast")),
  (:click("Remove card 3"), :click("Remove card 2")),
]

test "whichever edits come before and after a flight, one Undo goes back to what was flown" {
  set_time_limit(120s)
  tab = open_page()
  open_mission(tab, 3)
  (before, _) = each(turns)
  for (_, after) in turns {
    make(tab, before)
    tab.click("Fly the new plan")
    make(tab, after)
    expect tab.is_visible("Fly the new plan")
    tab.click("Undo")
    expect tab.is_visible("Fly it again")
    tab.click("Undo")
    tab.click("Fly the new plan")
  }
}

test "Reset can be undone, even if it was pressed twice" {
  tab = open_page()
  enter(tab, "Card 1 threshold", "2400")
  for _ in 0..2 { tab.click("Reset") }

  expect tab.value("Card 1 threshold") == "1300"
  tab.click("Undo")
  expect tab.value("Card 1 threshold") == "2400"
}

test "Undo can't bring one mission's plan into another" {
  tab = open_page()
  tab.click("Remove card 1")
  open_mission(tab, 2)
  expect tab.is_disabled("Undo")
}

test "a card's aim and comparison are flown as they were chosen" {
  tab = open_page()
  tab.type("Card 1 comparison", "at_least")
  for field in ["Card 3 aim", "Card 4 aim"] { tab.type(field, "straight up") }

  _ = fly_to_the_end(tab)
  tab.click("Show me one")
  expect tab.is_visible("Card 1 never acted, since its condition was already true.")
  expect text_of(tab, ".limits div:last-child .reading") == "0.0°"
}

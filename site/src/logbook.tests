import test_tabs { BrowserTab }
import ./helpers { enter, fly_at, fly_to_the_end, headings, open_mission, open_page, text_of }

with test_tabs

test "a score is logged once it's been seen, and a worse one doesn't replace it" {
  tab = open_page()
  expect text_of(tab, "[role=tab] small") == ""
  tab.click("Skip to the end")

  // The eleven that land have 21,750.8 kg left between them.
  expect text_of(tab, ".facts")
    == "The engine has 3 restarts. Your best is 11 landed, with 1,977 kg left on average."
  tab.click("Remove card 3")
  expect fly_to_the_end(tab) == "0"
  tab.reload()
  expect text_of(tab, "[role=tab] small") == "11/20"
}

// Wins First light by changing a shared plan, and returns what's said of the best score. Braking
// with more room takes more fuel.
fn fly_a_win(tab: BrowserTab, braking_room: Int) -> Text {
  lean = "lean.25.barge.braking_room.at_most.500"
  landing = "burn.100.barge.fall_speed.at_most.10~descend.4.against_drift.altitude.at_most.0"
  tab.visit("/#first_light~{lean}~{landing}")
  enter(tab, "Card 1 threshold", "{braking_room}")
  expect fly_to_the_end(tab) == "20"
  text_of(tab, ".facts")
}

test "a tie goes to the one with more fuel left" {
  tab = open_page()
  best = "The engine has 3 restarts. Your best is 20 landed, with 2,351 kg left on average."
  first = fly_a_win(tab, 10)
  expect first.contains("Your best is 20 landed") and first != best
  expect fly_a_win(tab, 0) == best
  expect fly_a_win(tab, 10) == best
}

test "each mission gives its own restarts, and a replay that's left early logs no score" {
  tab = open_page()
  for (number, restarts) in [
    (2, "2 restarts"), (3, "1 restart"), (4, "2 restarts"), (5, "1 restart"),
  ] {
    open_mission(tab, number)
    expect text_of(tab, ".facts") == "The engine has {restarts}."
  }

  expect text_of(tab, "[role=tab] small") == ""
  tab.click("Skip to the end")
  expect text_of(tab, "[role=tab] small") == "0/20"
  expect text_of(tab, "[role=tab]:nth-child(5) small") == "0/20"
}

test "the next step is a loss to look at, or after a win, the next mission" {
  tab = open_page()
  tab.click("Skip to the end")
  tab.click("Show me one")
  expect text_of(tab, ".debrief h2") == "Booster 1: In the sea"
  enter(tab, "Card 1 threshold", "2400")
  expect fly_to_the_end(tab) == "20"
  tab.click("Next mission")
  expect text_of(tab, ".debrief h2") == "Crosswind" and text_of(tab, "[role=tab] small") == "20/20"
}

test "each mission keeps its own plan, even one that was being typed, through a reload" {
  tab = open_page()
  tab.type("Card 1 threshold", "1234")
  open_mission(tab, 3)
  tab.click("Remove card 1")
  tab.reload()
  expect text_of(tab, ".debrief h2") == "On fumes" and headings(tab) == "1. Burn | 2. Descend"
  expect tab.is_visible("Fly it again")
  open_mission(tab, 1)
  expect tab.value("Card 1 threshold") == "1234"
}

test "two tabs on different missions don't lose each other's plans" {
  (first, second) = (open_page(), open_page())
  open_mission(second, 3)
  first.click("Remove card 1")
  second.click("Remove card 3")
  first.reload()
  expect headings(first) == "1. Lean | 2. Burn"
  open_mission(first, 1)
  expect headings(first) == "1. Lean | 2. Burn | 3. Descend"
}

test "two tabs on one mission keep the later edit, and the better score" {
  (first, second) = (open_page(), open_page())
  enter(first, "Card 1 threshold", "2400")
  expect fly_to_the_end(first) == "20"
  second.click("Remove card 3")
  expect fly_to_the_end(second) == "0"
  first.reload()
  expect headings(first) == "1. Coast | 2. Lean | 3. Descend"
  expect text_of(first, "[role=tab] small") == "20/20"
}

test "an edit in a tab that was left open doesn't take back the work done in another" {
  (first, second) = (open_page(), open_page())
  enter(first, "Card 1 threshold", "2400")
  second.type("Card 3 throttle", "99")
  first.reload()
  expect first.value("Card 1 threshold") == "2400" and first.value("Card 3 throttle") == "99"
}

test "whichever tabs some edits are made in, both tabs end up with them all" {
  set_time_limit(120s)
  tabs = [open_page(), open_page()]
  enter(tabs[0], "Card 1 threshold", "2400")
  tabs[each(0, 1)].type("Card 3 throttle", "99")
  last = tabs[each(0, 1)]
  last.click("Remove card 2")
  last.click("Add Coast")
  last.click("Undo")
  for tab in tabs {
    expect headings(tab) == "1. Coast | 2. Burn | 3. Descend"
    expect tab.value("Card 1 threshold") == "2400" and tab.value("Card 2 throttle") == "99"
  }
}

test "a shared plan stays on show while a person changes their own in another tab" {
  (own, shared) = (open_page(), open_page())
  shared.visit("/#first_light~burn.50.upright.clock.at_least.7")
  enter(own, "Card 1 threshold", "2400")
  expect headings(shared) == "1. Burn"
  shared.click("Undo")
  expect shared.value("Card 1 threshold") == "2400"
}

test "a saved card that's out of range gives way to the first draft" {
  tab = open_page()
  tab.type("Card 3 throttle", "77")
  text = tab.stored(:local, "logbook") else panic("nothing was saved")
  tab.store(:local, "logbook", text.replace("77", "777"))
  tab.reload()
  expect tab.value("Card 3 throttle") == "100"
}

test "one plan that can't be read doesn't cost another mission its plan and its score" {
  tab = open_page()
  enter(tab, "Card 1 threshold", "2400")
  expect fly_to_the_end(tab) == "20"
  open_mission(tab, 2)
  tab.type("Card 3 throttle", "77")
  text = tab.stored(:local, "logbook") else panic("nothing was saved")
  tab.store(:local, "logbook", text.replace(`"amount":77`, `"amount":777`))
  tab.reload()
  open_mission(tab, 1)
  expect tab.value("Card 1 threshold") == "2400" and text_of(tab, "[role=tab] small") == "20/20"
}

test "a logbook that can't be read at all gives a fresh start, without a word" {
  tab = open_page()
  expect fly_at(tab, "2400") == "20"
  text = tab.stored(:local, "logbook") else panic("nothing was saved")
  tab.store(:local, "logbook", text[..text.size - 3], is_heard: false)
  tab.reload()
  expect tab.value("Card 1 threshold") == "1300" and text_of(tab, "[role=tab] small") == ""
  expect tab.is_disabled("Undo") and not tab.is_visible("Dismiss")
}

test "a logbook is read back as it was written" (logbook: Logbook) {
  expect read_logbook(json.encode(logbook)) == logbook
}

// The text of a logbook that has these seven parts.
fn logbook_text(parts: [Text]) -> Text {
  best = `"best":` + parts[2] + `,"best_cards":` + parts[6]
  progress = `"cards":` + parts[1] + "," + best + `,"set_aside":[` + parts[3..5].join(",")
  `{"last_mission":`
    + parts[0]
    + `,"missions":{"fumes":{`
    + progress
    + `]},"crosswind":`
    + parts[5]
    + "}}"
}

test "whichever part of a logbook is damaged, all the others are read" (
  plans: (Cards, Cards, Cards, Cards),
  best: Score,
  other: Progress,
) {
  var parts: List<Text> = [
    `"fumes"`,
    json.encode(plans.0),
    json.encode(best),
    json.encode(plans.1),
    json.encode(plans.2),
    json.encode(other),
    json.encode(plans.3),
  ]

  damaged = each(0..parts.size)
  parts[damaged] = each(`"mars"`, "7", `[{"maneuver":"hover"}]`)
  logbook = read_logbook(logbook_text(parts)) else panic("nothing was read")
  fumes = logbook.missions.get("fumes") else panic("a mission was dropped")
  expect logbook.last_mission == if damaged == 0 { :first_light } else { :fumes }
  expect fumes.cards == if damaged == 1 { none } else { some(plans.0) }
  expect fumes.best == if damaged == 2 { none } else { some(best) }
  expect fumes.best_cards == if damaged == 6 { none } else { some(plans.3) }
  expect fumes.set_aside == match damaged {
    3 => [plans.2]
    4 => [plans.1]
    else => [plans.1, plans.2]
  }

  expect logbook.missions.get("crosswind") == if damaged == 5 { Progress() } else { other }
}

test "a plan can still be changed and flown when nothing can be saved" {
  tab = open_page()
  tab.set_storage_full(true)
  enter(tab, "Card 1 threshold", "2400")
  expect fly_to_the_end(tab) == "20"
  for number in [2, 1] { open_mission(tab, number) }

  expect tab.value("Card 1 threshold") == "2400"
}

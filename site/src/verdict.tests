import test_tabs { BrowserTab, css }
import ./helpers {
  enter, fly_the_plan, headings, open_at_the_end, open_debrief, open_mission, open_page, text_of,
}

with test_tabs

test "a splash names its handover, and the change that's offered scores what it said" {
  tab = open_at_the_end()
  tab.click("Booster 1: In the sea")

  // The 200 m between the two thresholds take 1.2 s at 170 m/s.
  expect text_of(tab, ".verdict h3") == "Card 1 handed over 1.2 s too late"
  expect text_of(tab, ".verdict p")
    == "With altitude ≤ 1,500 m, this booster lands, and the fleet scores 15 of 20."
  expect text_of(tab, ".blamed h3, .mistimed") == "1. Coast | handed over too late"
  expect tab.count(css(".mistiming")) == 8 and tab.count(css(".rerun")) == 8

  tab.click("Make that change and fly")
  tab.click("Skip to the end")
  expect tab.value("Card 1 threshold") == "1500"
  expect text_of(tab, ".scoreboard strong") == "15" and tab.is_visible("Booster 1: Landed")
}

test "the debrief outlasts an edit, but its offer doesn't" {
  tab = open_at_the_end()
  tab.click("Booster 1: In the sea")
  expect tab.is_visible("Make that change and fly")
  tab.click("Remove card 1")
  expect tab.is_visible("Card 1 handed over 1.2 s too late")
  expect not tab.is_visible("Make that change and fly") and tab.count(css(".blamed")) == 0
}

test "the offer mends the right card after an earlier one has been removed" {
  tab = open_page()
  tab.click("Remove card 1")
  enter(tab, "Card 3 threshold", "200")
  fly_the_plan(tab)
  open_debrief(tab, 3)
  expect text_of(tab, ".blamed h3") == "3. Descend"
  tab.click("Make that change and fly")
  tab.click("Skip to the end")
  expect headings(tab) == "1. Lean | 2. Burn | 3. Descend"
  expect tab.value("Card 2 threshold") == "15" and tab.is_visible("Booster 3: Landed")
}

test "a landing blames nothing" {
  tab = open_at_the_end()
  tab.click("Booster 2: Landed")
  expect text_of(tab, ".verdict > *") == "Down in 30.1 s, with 2,009.4 kg left"
}

test "lighting too high is called early, and the empty tank is mentioned" {
  tab = open_page()
  enter(tab, "Card 2 threshold", "1200")
  fly_the_plan(tab)
  open_debrief(tab, 3)
  expect text_of(tab, ".blamed h3, .mistimed") == "2. Lean | handed over too early"
  expect text_of(tab, ".incident").starts_with("The tank ran dry ")
}

test "a plan that no threshold can mend gets advice instead" {
  tab = open_page()
  for _ in 0..4 { tab.click("Remove card 1") }

  fly_the_plan(tab)
  open_debrief(tab, 3)
  expect text_of(tab, ".verdict h3") == "No one handover was found to blame"
  expect text_of(tab, ".incident").starts_with("The cards ran out ")
    and tab.count(css(".advice")) == 1
}

test "a Burn far down the plan that runs too long is named, and the offer mends that card" {
  passed_over = "~coast.0.upright.altitude.at_most.5000".repeat(3)
  glide = "~coast.0.upright.altitude.at_most.2400~lean.20.barge.altitude.at_most.670"
  landing = "~burn.100.barge.fall_speed.at_most.-100~descend.4.barge.altitude.at_most.0"
  tab = open_page("/#first_light{passed_over}{glide}{landing}")
  fly_the_plan(tab)
  open_debrief(tab, 3)

  // Going from a climb of 10 m/s to one of 100 m/s takes 4.5 s at 20 m/s².
  expect text_of(tab, ".verdict h3") == "Card 6 handed over 4.5 s too late"
  expect text_of(tab, ".blamed h3, .mistimed") == "6. Burn | handed over too late"
  tab.click("Make that change and fly")
  tab.click("Skip to the end")
  expect tab.value("Card 6 threshold") == "-10" and tab.is_visible("Booster 3: Landed")
}

test "a change that doesn't save the booster says so, and comes with advice" {
  tab = open_page()
  open_mission(tab, 5)
  open_debrief(tab, 4)
  expect text_of(tab, ".remedy")
    == "With fall speed ≤ -5 m/s, this booster gets nearer the limits but is still lost, and the fleet scores 0 of 20."
  expect text_of(tab, ".advice").starts_with("It needs more steering.")
}

test "the advice suits a dry tank, a hard fall or a skid" {
  set_time_limit(120s)
  tab = open_page()
  open_mission(tab, 2)
  open_debrief(tab, 9)
  expect text_of(tab, ".incident") == "The tank ran dry 34.1 m up."
  expect text_of(tab, ".advice")
    == "Hanging on the engine is costly. Fall faster for longer, and slow down at the last."
  tab.click("Back to the fleet")
  open_debrief(tab, 18)
  expect text_of(tab, ".advice")
    == "It needs a full Burn to stop the fall, and then a slow Descend to the deck."

  tab.visit(
    "/#night_storm~lean.25.barge.braking_room.at_most.0~burn.100.upright.fall_speed.at_most.10"
      + "~descend.4.upright.altitude.at_most.0"
  )
  open_debrief(tab, 8)
  expect text_of(tab, ".debrief h2") == "Booster 8: Skidded"
  expect text_of(tab, ".advice")
    == "Get over the deck sooner, and aim the last few meters against the drift."
}

import test_tabs { BrowserTab, css, role }
import ./helpers {
  Spot, click_at, my_best, open_debrief, open_page, open_phone, present_row, text_of,
}

with test_tabs

const button = "Hand over here"

// Goes to a tick, and returns the line.
fn line_at(tab: BrowserTab, tick: Int) -> Text {
  tab.type("Flight time", "{tick}")
  line(tab)
}

// The button is enabled just when the line says what it will do.
fn line(tab: BrowserTab) -> Text {
  text = text_of(tab, ".hand-over p")
  expect tab.is_disabled(button) == not text.contains(" will hand over ")
  text
}

fn readouts(tab: BrowserTab) -> List<Text> { tab.texts(css(".traces strong")) }

fn thresholds(tab: BrowserTab) -> Text {
  List.filled_by(tab.count(css(".phase")), i => tab.value("Card {i + 1} threshold")).join(" ")
}

fn best_at_the_end(tab: BrowserTab) -> Text {
  for control in ["Skip to the end", "Back to the fleet"] { tab.click(control) }

  my_best(tab)
}

test "it sets the threshold, flies the plan and comes back to the same booster and moment" {
  set_time_limit(120s)
  tab = open_page()
  open_debrief(tab, 1)
  expect line_at(tab, 50) == "Card 1 will hand over at 5.0 s, with altitude ≤ 2,157 m."
  expect readouts(tab)[0] == "2,156.5 m"

  tab.click(button)
  test_tabs.wait(1s)
  expect thresholds(tab) == "2157 660 15 0"
  expect tab.is_visible("Play") and text_of(tab, ".clock") == "5.0 s"
  expect text_of(tab, ".debrief h2") == "Booster 1: Landed"
  expect line(tab) == "Card 2 will hand over at 5.0 s, with altitude ≤ 2,157 m."
  expect line_at(tab, 49).starts_with("Card 1 will ")
  expect best_at_the_end(tab) == "20 landed, with 1,989 kg left on average."

  tab.click("Undo")
  expect thresholds(tab) == "1300 660 15 0" and tab.is_disabled("Undo")
  open_debrief(tab, 1)
  expect line_at(tab, 50) == "The plan in the editor isn't the one that was flown. Fly it first."
}

test "it goes by the selected booster, even one that landed, and an open map follows it" {
  set_time_limit(120s)
  tab = open_page()
  tab.click("Skip to the end")
  _ = helpers.explore(tab, 1)
  tab.click("Booster 4: Landed")
  expect line_at(tab, 50) == "Card 1 will hand over at 5.0 s, with altitude ≤ 2,181 m."
  for _ in 0..3 { tab.click("Previous booster") }

  expect line(tab) == "Card 1 will hand over at 5.0 s, with altitude ≤ 2,157 m."
  tab.click(button)
  _ = helpers.summary(tab)
  expect helpers.extent(tab) == "21 from 2,057 m to 2,257 m"
  expect present_row(tab) == "2,157 m: 20/1,989"
}

test "ending a Burn sooner can lose a booster that landed, and one Undo takes that back" {
  set_time_limit(120s)
  tab = open_page()
  open_debrief(tab, 2)
  expect line_at(tab, 210) == "Card 3 will hand over at 21.0 s, with fall speed ≤ 22 m/s."
  tab.click(button)
  expect thresholds(tab) == "1300 660 22 0" and text_of(tab, ".clock") == "21.0 s"
  expect text_of(tab, ".debrief h2") == "Booster 2: Skidded"
  tab.click("Skip to the end")
  expect text_of(tab, ".scoreboard strong") == "10"
  tab.click("Undo")
  expect thresholds(tab) == "1300 660 15 0" and tab.is_disabled("Undo")
}

test "ending the last card in the air drops the fleet from there" {
  set_time_limit(120s)
  tab = open_page()
  open_debrief(tab, 2)
  expect line_at(tab, 220) == "Card 4 will hand over at 22.0 s, with altitude ≤ 36 m."
  tab.click(button)
  expect thresholds(tab) == "1300 660 15 36"
  expect text_of(tab, ".incident") == "The cards ran out 35.2 m up, and it fell from there."
  tab.click("Skip to the end")
  expect text_of(tab, ".scoreboard strong") == "0"
}

test "at the tick of a handover it's for the new card, which is then passed over" {
  tab = open_page()
  open_debrief(tab, 1)
  expect line_at(tab, 100) == "Card 1 will hand over at 10.0 s, with altitude ≤ 1,310 m."
  expect line_at(tab, 101) == "Card 2 will hand over at 10.1 s, with altitude ≤ 1,293 m."
  tab.click(button)
  expect thresholds(tab) == "1300 1293 15 0"
  expect text_of(tab, ".bands b").starts_with("1 | 3 | ")
  expect line(tab).starts_with("Card 3 will hand over at 10.1 s, ")
  expect line_at(tab, 100).starts_with("Card 1 will ")
  tab.click("Skip to the end")
  expect text_of(tab, ".scoreboard strong") == "0"
}

test "at least rounds down, and the edit makes a shared plan one's own" {
  set_time_limit(120s)
  tab = open_page(
    "/#long_way~burn.100.barge.drift.at_least.300~lean.20.barge.braking_room.at_most.20"
      + "~burn.100.barge.fall_speed.at_most.15~descend.4.barge.altitude.at_most.0"
  )

  open_debrief(tab, 1)
  expect line_at(tab, 90) == "Card 1 will hand over at 9.0 s, with drift ≥ 86 m/s."
  expect readouts(tab)[4] == "86.0 m/s"
  expect line_at(tab, 100) == "Card 1 will hand over at 10.0 s, with drift ≥ 91 m/s."
  expect readouts(tab)[4] == "91.3 m/s"
  expect helpers.saved_progress(tab, :long_way).best is none
  tab.click(button)
  expect best_at_the_end(tab) == "20 landed, with 1,539 kg left on average."
}

test "at most rounds a negative reading up, toward zero" {
  tab = open_page(
    "/#fumes~lean.15.barge.braking_room.at_most.-100~burn.100.barge.fall_speed.at_most.20"
      + "~descend.3.barge.altitude.at_most.0"
  )

  open_debrief(tab, 4)
  expect line_at(tab, 157) == "Card 1 will hand over at 15.7 s, with braking room ≤ -13 m."
  expect readouts(tab)[2] == "-13.8 m"
  tab.click(button)
  expect text_of(tab, ".debrief h2") == "Booster 4: Too fast"
  expect best_at_the_end(tab) == "5 landed, with 606 kg left on average."
}

test "it's disabled once the booster is down or out of cards, and while the replay plays" {
  tab = open_page("/#first_light~coast.0.upright.altitude.at_most.1300")
  open_debrief(tab, 1)
  expect line_at(tab, 177) == "This booster is down. Go to an earlier moment."
  for tick in [176, 101] {
    expect line_at(tab, tick) == "This booster's cards have run out. Go to an earlier moment."
  }

  expect line_at(tab, 50) == "Card 1 will hand over at 5.0 s, with altitude ≤ 2,157 m."
  tab.click("Play")
  expect line(tab) == "The replay is playing. Pause it, or drag along a trace."
}

test "it's disabled where the card would hand over sooner, or the threshold is out of range" {
  tab = open_page("/#first_light~burn.100.upright.fall_speed.at_least.300")
  open_debrief(tab, 1)
  expect line_at(tab, 50).starts_with("Card 1 would hand over sooner, at 0.0 s, with fall speed ≥ ")
  expect line_at(tab, 150) == "Card 1's threshold would be outside its range, -100 to 300 m/s."
}

test "it changes the right card after the cards have been rearranged" {
  tab = open_page()
  for control in ["Remove card 1", "Fly the new plan"] { tab.click(control) }

  open_debrief(tab, 1)
  expect line_at(tab, 0).starts_with("Card 1 will hand over at 0.0 s, with altitude ≤ 3,00")
  tab.click(button)
  expect helpers.headings(tab) == "1. Lean | 2. Burn | 3. Descend"
  expect thresholds(tab).starts_with("300") and thresholds(tab).ends_with(" 15 0")
}

// Booster 2 lands either way, so the verdict keeps its height and the button stays where it was.
test "a double click or a held Enter doesn't go on to change the next card" {
  tab = open_page()
  open_debrief(tab, 2)
  expect line_at(tab, 90).starts_with("Card 1 will ")
  if each(false, true) {
    tab.double_click(button)
  } else {
    tab.focus(button)
    tab.key_down("enter")
    tab.key_repeat("enter")
    tab.key_up("enter")
  }

  expect line(tab).starts_with("Card 2 will hand over at 9.0 s")
  expect thresholds(tab).ends_with(" 660 15 0")
  tab.click("Undo")
  expect thresholds(tab) == "1300 660 15 0"
}

test "a double click keeps the moment, though a shorter verdict moves the traces up" {
  tab = open_page()
  open_debrief(tab, 1)
  _ = line_at(tab, 50)
  box = tab.bounding_box(button)
  tab.point_at(button, box.width - 5.0, box.height - 5.0)
  tab.double_click(button)
  expect thresholds(tab) == "2157 660 15 0" and text_of(tab, ".clock") == "5.0 s"
  expect tab.bounding_box(role(:img, "Trace of altitude")).x >= box.x + box.width
}

test "it works by keyboard, and so do the keys once it has disabled itself" {
  tab = open_page("/#first_light~coast.0.upright.altitude.at_most.1300")
  open_debrief(tab, 1)
  _ = line_at(tab, 49)
  tab.press_in("Flight time", "right")
  tab.press_in("Last 5 s", "shift+tab")
  expect tab.is_focused(button)
  tab.press(each("enter", "space"))
  expect thresholds(tab) == "2157" and line(tab).contains("cards have run out")
  tab.press("ctrl+z")
  expect thresholds(tab) == "1300"
  tab.press("tab")
  expect tab.is_focused("Last 5 s")
}

test "with Last 5 s on, it's for the moment that was dragged to, and the switch stays on" {
  tab = open_page("/#first_light~coast.0.upright.altitude.at_most.0")
  open_debrief(tab, 1)
  tab.click("Last 5 s")
  click_at(tab, Spot { target: role(:img, "Trace of altitude"), x: 120.0, y: 10.0 })
  expect line(tab).starts_with("Card 1 will hand over at 15.2 s, ")
  tab.click(button)
  expect tab.is_checked("Last 5 s") and text_of(tab, ".now") == "at 15.2 s"
  expect line(tab).contains("cards have run out") and line_at(tab, 151).starts_with("Card 1 will ")
}

test "on a phone, a tap leaves the button in view, and doesn't scroll back to the sky" {
  set_time_limit(120s)
  tab = open_phone(340, 560)
  open_debrief(tab, 1)
  _ = line_at(tab, 50)
  tab.tap("Last 5 s")
  tab.tap(button)
  test_tabs.wait(1s)
  expect thresholds(tab) == "2157 660 15 0" and text_of(tab, ".now") == "at 5.0 s"
  expect 0.0 <= tab.bounding_box(button).y < 530.0 and tab.bounding_box(css("canvas")).y < -50.0
  expect not tab.overflows_horizontally(css("html"))
}

test "the traces stay still, whatever the line says" {
  set_time_limit(120s)
  tab = open_page(
    "/#first_light~coast.0.upright.clock.at_least.1~burn.100.upright.fall_speed.at_least.300"
  )

  tab.resize(each(320, 390, 740, 1440), 700)
  open_debrief(tab, 1)
  strip = role(:img, "Trace of altitude")
  tab.click("Play")
  tab.point_at(strip, 0.0, 10.0)
  place = tab.bounding_box(strip)
  var said = line(tab)
  tab.pointer_down()
  for x in 0..=240 by 20 {
    tab.point_at(strip, F64(x), 10.0)
    said.add(line(tab))
    expect tab.bounding_box(strip) == place
  }

  for word in ["playing", "will hand", "sooner", "outside", "is down"] {
    expect said.contains(word)
  }
}

test "How to play explains it" {
  tab = open_page()
  tab.click("How to play")
  expect text_of(tab, ".about-hand-over").contains("press Hand over here. It sets the threshold")
}

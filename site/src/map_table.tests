import test_tabs { BrowserTab, css }
import ./helpers {
  best_row, enter, explore, extent, fly_to_the_end, my_best, open_mission, open_page, open_phone,
  present_row, score_at, storm_link, summary, text_of,
}

with test_tabs

test "choosing a row is an ordinary edit that's flown, and the map centers on it" {
  set_time_limit(120s)
  tab = open_page()
  for button in ["Explore card 1", "Step 100", "Fly 2,200 m", "Skip to the end"] {
    tab.click(button)
  }

  expect tab.value("Card 1 threshold") == "2200"
  expect my_best(tab) == "20 landed, with 1,969 kg left on average."
  expect summary(tab) == "All twenty land at every value tried from 2,200 to 3,200 m."
  expect extent(tab) == "21 from 1,200 m to 3,200 m" and best_row(tab) == "2,400 m: 20/2,002"
  tab.click("Undo")
  expect tab.value("Card 1 threshold") == "1300" and extent(tab) == "21 from 300 m to 2,300 m"
  tab.reload()
  expect tab.is_disabled("Undo")
}

test "the map is of a plan that hasn't been flown, and choosing a cell opens its debrief" {
  set_time_limit(120s)
  tab = open_page()
  open_mission(tab, 3)
  _ = explore(tab, 1)
  tab.type("Order of the boosters", "by fuel")
  tab.type("Card 1 gauge", "braking room")
  _ = summary(tab)
  expect extent(tab) == "21 from -50 m to 150 m" and present_row(tab) == "50 m: 0/0"
  expect score_at(tab, "0 m") == "18/494" and best_row(tab) == "10 m: 20/184"
  tab.click("0 m, booster 4: Too fast")
  expect tab.value("Card 1 threshold") == "0"
  expect text_of(tab, ".debrief h2") == "Booster 4: Too fast" and tab.is_visible("Pause")
}

test "a shared plan stays someone else's until a new value is chosen" {
  set_time_limit(120s)
  tab = open_page(storm_link)
  expect explore(tab, 2) == "All twenty land at every value tried from 0 to 14 m/s."
  expect extent(tab) == "21 from 0 m/s to 20 m/s"
  for button in ["Fly 10 m/s", "Skip to the end"] { tab.click(button) }

  expect tab.is_visible("All twenty landed, with 931 kg left on average!") and my_best(tab) == ""
  for button in [css(".fates .best"), "Skip to the end"] { tab.click(button) }

  expect tab.value("Card 2 threshold") == "14"
  expect my_best(tab) == "20 landed, with 985 kg left on average."
}

test "each setting's row flies to the fates and the score that it showed" {
  set_time_limit(120s)
  tab = open_page()
  (setting, value) =
    each(("threshold", "19 m/s"), ("throttle", "98%"), ("aim", "against the drift"))
  tab.click("Explore card 3")
  tab.type("Setting", setting)
  _ = summary(tab)
  score = score_at(tab, value)
  row = ".fates tr:has([aria-label='Fly {value}'])"
  shown = List.filled_by(20, i => tab.name_of(css("{row} td:nth-child({i + 2}) button")))
  for button in ["Fly {value}", "Skip to the end"] { tab.click(button) }

  flown = tab.texts(css(".roster .result"))
  expect shown == List.filled_by(20, i => "{value}, booster {i + 1}: {flown[i]}")
  (landed, fuel) = score.cut('/')
  expect text_of(tab, ".scoreboard strong") == landed
  expect my_best(tab) == "{landed} landed, with {fuel else ""} kg left on average."
}

test "two choices of a throttle are two steps of Undo, and the present value is none" {
  tab = open_page()
  tab.click("Explore card 3")
  tab.type("Setting", "throttle")
  for button in ["Fly 95%", "Fly 90%", "Fly 90%", "Undo"] { tab.click(button) }

  expect tab.value("Card 3 throttle") == "95"
}

// All that looking has to leave alone: the plan, Undo and Redo, the replay, and what's saved.
fn state_of(tab: BrowserTab) -> Text {
  fields =
    ["Card 1 threshold", "Card 2 throttle", "Card 2 aim", "Flight time"].map(it => tab.value(it))
  history = ["Undo", "Redo"].map(button => "{tab.is_enabled(button)}")
  shown = text_of(tab, ".scoreboard, .debrief h2, .fly, [role=tab] small")
  "{fields.join(" ")} {history.join(" ")} {shown} {tab.stored(:local, "logbook") else ""}"
}

test "looking changes nothing, in one's own plan or a shared one" {
  set_time_limit(120s)
  tab = open_page(storm_link)
  is_own = each(false, true)
  if is_own {
    enter(tab, "Card 1 threshold", "5")
    tab.click("Undo")
  }

  tab.type("Flight time", "100")
  tab.press_in("Selected booster in the sky", "right")
  before = state_of(tab)
  _ = explore(tab, 2)
  for setting in ["throttle", "aim", "threshold"] { tab.type("Setting", setting) }

  tab.type("Order of the boosters", "by swell")
  for button in ["Step 10", "Explore card 1"] { tab.click(button) }

  _ = summary(tab)
  tab.hover("Fly 10 m")
  tab.click("Close the map")
  expect state_of(tab) == before
  expect fly_to_the_end(tab) == "20" and (my_best(tab) != "") == is_own
}

test "the map can be opened, walked, chosen from and closed by keyboard" {
  set_time_limit(120s)
  tab = open_page()
  tab.press_in("Explore card 1", "enter")
  _ = summary(tab)

  // The setting, three steps, the order and Close come first, and the map is one stop.
  for _ in 0..7 { tab.press("tab") }

  expect tab.is_focused("Fly 1,300 m") and tab.count(css(".fates [tabindex='0']")) == 1
  for key in ["left", "right", "right", "up", "down", "down"] { tab.press(key) }

  expect tab.is_focused("1,310 m, booster 2: Landed") and tab.is_disabled("Undo")
  tab.press("enter")
  expect tab.value("Card 1 threshold") == "1310"
  expect text_of(tab, ".debrief h2") == "Booster 2: Landed"
  expect tab.is_focused("1,310 m, booster 2: Landed")
  for key in ["home", "pageup", "up", "space"] { tab.press(key) }

  expect tab.value("Card 1 threshold") == "1210" and tab.is_focused("Fly 1,210 m")
  expect text_of(tab, ".debrief h2") == "First light"
  for key in ["e", "shift+tab", "enter"] { tab.press(key) }

  expect tab.is_visible("Play") and text_of(tab, ".map h2") == ""
  expect tab.is_focused("Explore card 1")
}

test "the keys go on working when Undo takes away the row that has the focus" {
  tab = open_page()
  enter(tab, "Card 1 threshold", "2400")
  tab.click("Explore card 1")
  tab.press_in("Fly 2,400 m", "ctrl+z")
  tab.press("down")
  expect tab.is_focused("Fly 1,310 m")
}

test "on a phone, the whole map comes into view, and a tap on a cell shows its debrief" {
  set_time_limit(120s)
  tab = open_phone(each(340, 390), 800)
  tab.tap("Explore card 1")
  test_tabs.wait(1s)
  map = tab.bounding_box(css(".map"))
  expect map.y > -1.0 and map.y + map.height < 801.0
  for part in ["html", ".fates"] { expect not tab.overflows_horizontally(css(part)) }

  tab.tap("1,300 m, booster 7: Skidded")
  test_tabs.wait(1s)
  expect text_of(tab, ".debrief h2") == "Booster 7: Skidded"
  expect 0.0 <= tab.bounding_box(css(".debrief h2")).y < 790.0
  expect text_of(tab, ".map h2") == "1. Coast"
}

test "in a low window the sky keeps its room, and the rows are centered on the present one" {
  set_time_limit(120s)
  tab = open_page()
  tab.resize(1200, 650)
  for button in ["Explore card 1", "Fly 1,330 m"] {
    tab.click(button)
    _ = summary(tab)
    (box, row) =
      (tab.bounding_box(css(".fates")), tab.bounding_box(css(".fates [aria-current=true]")))
    expect (row.y + row.height / 2.0).is_near(box.y + box.height / 2.0, 12.0)
  }

  sky = tab.bounding_box(css("canvas"))
  expect sky.height > 200.0 and not sky.overlaps(tab.bounding_box(css(".map")))
}

test "a double click chooses its row, and not the one that then moves under the pointer" {
  tab = open_page()
  tab.click("Explore card 1")
  tab.double_click("Fly 1,350 m")
  expect tab.value("Card 1 threshold") == "1350"
}

import test_tabs { BrowserTab, css, role }
import ./helpers { first_draft_link, fly_the_plan, open_debrief, open_phone, text_of }

with test_tabs

const drift = role(:img, "Trace of drift")

// Puts a finger a quarter of the way along a control, moves it by each step, and lifts it. A step
// goes right, and up or down, whichever has the room. Returns how far the page scrolled.
fn swipe(tab: BrowserTab, control: Str, steps: [(F64, F64)]) -> F64 {
  var x = tab.bounding_box(control).width / 4.0, y = 10.0
  tab.finger_down(control, x, y)
  start = tab.bounding_box(control).y
  is_upward = start > 275.0 or tab.bounding_box(css("main")).y > -50.0
  for (across, along) in steps {
    (x, y) = (x + across, if is_upward { y - along } else { y + along })
    tab.finger_move(control, x, y)
  }

  tab.finger_up()
  (tab.bounding_box(control).y - start).abs()
}

test "a scroll from a trace or a slider leaves the moment for Hand over here, and the plan" {
  set_time_limit(120s)
  tab = open_phone(375, 550)
  fly_the_plan(tab)
  open_debrief(tab, 1, tick: 50)
  expect swipe(tab, each(drift, "Flight time", "Card 3 throttle"), [(0.0, 50.0)]) > 20.0
  expect text_of(tab, ".clock") == "5.0 s" and tab.value("Flight time") == "50"
  expect tab.value("Card 3 throttle") == "100" and tab.is_disabled("Undo")
  tab.tap("Hand over here")
  expect tab.value("Card 1 threshold") == "2157"
}

test "a tap or a sideways drag still moves the replay, or changes a throttle" {
  set_time_limit(120s)
  tab = open_phone(375, 550)
  fly_the_plan(tab)
  open_debrief(tab, 1, tick: 50)
  for (control, shown, tapped, dragged) in [
    (drift, ".clock", "6.6 s", "11.5 s"),
    ("Flight time", ".clock", "6.9 s", "37.0 s"),
    ("Card 3 throttle", "li:nth-child(3) .amount", "42%", "58%"),
  ] {
    expect swipe(tab, control, []) == 0.0 and text_of(tab, shown) == tapped
    expect swipe(tab, control, [(40.0, 3.0)]) == 0.0 and text_of(tab, shown) == dragged
  }

  expect tab.value("Card 3 throttle") == "58"
  tab.tap("Undo")
  expect tab.value("Card 3 throttle") == "100" and tab.is_disabled("Undo")
}

// One of each kind of thing that answers a finger, but a card's handle, which drags its card.
const controls: List<Text> = [
  css("canvas"),
  "Deck",
  "Flight time",
  "Hand over here",
  "Last 5 s",
  drift,
  role(:img, "Trace of throttle"),
  "Fly 1,320 m",
  "Redo",
  "Card 2 angle",
  "Card 2 gauge",
  "Card 2 threshold",
  "Card 3 throttle",
  "Card 4 speed",
]

fn all_of_it(tab: BrowserTab) -> Text { tab.screen() + (tab.stored(:local, "logbook") else "") }

test "no scroll changes anything, wherever it starts and however it wanders" {
  set_time_limit(240s)
  tab = open_phone(375, 550, first_draft_link.replace("660", "650"))

  // The plan is still a shared one, and there's something to undo and to redo.
  for button in ["Dismiss", "Reset", "Undo"] { tab.click(button) }

  fly_the_plan(tab)
  open_debrief(tab, 1, tick: 50)
  _ = helpers.explore(tab, 1)
  before = all_of_it(tab)
  steps: List<(F64, F64)> =
    each([(0.0, 50.0)], [(35.0, 45.0)], [(9.0, 0.0), (0.0, 50.0)], [(0.0, 30.0), (45.0, 0.0)])

  for control in controls {
    expect swipe(tab, control, steps) > 0.0
    expect all_of_it(tab) == before
  }
}

test "a scroll doesn't pause the replay, and the keys work on a slider afterward" {
  set_time_limit(120s)
  tab = open_phone(375, 550)
  fly_the_plan(tab)
  open_debrief(tab, 1, tick: 50)
  tab.click("Play")
  for control in [drift, "Card 3 throttle", "Flight time"] {
    expect swipe(tab, control, [(0.0, 50.0)]) > 20.0 and tab.is_visible("Pause")
  }

  tab.press_in("Card 3 throttle", "left")
  expect text_of(tab, "li:nth-child(3) .amount") == "99%"
}

test "a second finger that lands on a slider during a scroll doesn't set it" {
  set_time_limit(120s)
  tab = open_phone(375, 550)
  tab.finger_down("Card 2 angle", 20.0, 10.0)
  tab.finger_move("Card 2 angle", 20.0, -40.0)
  tab.finger_down("Card 3 throttle", 20.0, 10.0, finger: 2)
  for finger in [2, 1] { tab.finger_up(finger: finger) }

  expect text_of(tab, ".amount") == "20° | 100% | 4 m/s" and tab.is_disabled("Undo")
  tab.tap("Card 3 throttle")
  expect tab.is_enabled("Undo")
}

// Chromium's slider picks nothing more from a finger that scrolls, so a key stands in for one that
// does.
test "a slider's picks are dropped for as long as a scroll from it lasts" {
  set_time_limit(120s)
  tab = open_phone(375, 550)
  tab.finger_down("Card 3 throttle", 20.0, 10.0)
  tab.finger_move("Card 3 throttle", 20.0, -40.0)
  tab.press_in("Card 3 throttle", "left")
  tab.finger_up()
  expect text_of(tab, "li:nth-child(3) .amount") == "100%" and tab.is_disabled("Undo")
}

// A test's swipe doesn't glide on, so the wheel stands in for that.
test "a finger that stops the page as it glides isn't a tap" {
  set_time_limit(120s)
  tab = open_phone(375, 550)
  fly_the_plan(tab)
  open_debrief(tab, 1, tick: 50)
  control = each(drift, "Card 3 throttle")
  tab.finger_down(control, 50.0, 10.0)
  tab.scroll_by(control, 0.0, 8.0)
  tab.finger_up()
  expect text_of(tab, ".clock") == "5.0 s" and tab.is_disabled("Undo")
}

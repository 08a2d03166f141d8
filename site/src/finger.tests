import test_tabs { BrowserTab, css, role }
import ./helpers { go_to_five_seconds, open_phone, text_of }

with test_tabs

const drift = role(:img, "Trace of drift")

// Puts a finger a quarter of the way along a control, moves it by each step, and lifts it. A step
// goes right, and then toward the far end of the screen. Returns how far the page scrolled.
fn swipe(tab: BrowserTab, control: Str, steps: [(F64, F64)]) -> F64 {
  var x = tab.bounding_box(control).width / 4.0, y = 10.0
  tab.finger_down(control, x, y)
  start = tab.bounding_box(control).y
  for (across, along) in steps {
    (x, y) = (x + across, y + along.copysign(275.0 - start))
    tab.finger_move(control, x, y)
  }

  tab.finger_up()
  (tab.bounding_box(control).y - start).abs()
}

fn open_debrief() -> BrowserTab {
  tab = open_phone(375, 550)
  go_to_five_seconds(tab)
  tab
}

test "a scroll from a trace or a slider leaves the moment for Hand over here, and the plan" {
  set_time_limit(120s)
  tab = open_debrief()
  expect swipe(tab, each(drift, "Flight time", "Card 3 throttle"), [(0.0, 120.0)]) > 50.0
  expect text_of(tab, ".clock") == "5.0 s" and tab.value("Flight time") == "50"
  expect tab.value("Card 3 throttle") == "100" and tab.is_disabled("Undo")
  tab.tap("Hand over here")
  expect tab.value("Card 1 threshold") == "2157"
}

test "a tap or a sideways drag still moves the replay, or changes a throttle" {
  set_time_limit(120s)
  tab = open_debrief()
  for (control, shown, tapped, dragged) in [
    (drift, ".clock", "6.6 s", "11.5 s"),
    ("Flight time", ".clock", "6.9 s", "37.0 s"),
    ("Card 3 throttle", "li:nth-child(3) .amount", "42%", "58%"),
  ] {
    expect swipe(tab, control, []) == 0.0 and text_of(tab, shown) == tapped
    expect swipe(tab, control, [(40.0, 3.0)]) == 0.0 and text_of(tab, shown) == dragged
  }

  expect tab.value("Card 3 throttle") == "58"
  tab.tap("Undo")
  expect tab.value("Card 3 throttle") == "100" and tab.is_disabled("Undo")
}

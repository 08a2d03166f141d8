// Booster 9 starts with 5,600 kg and splashes at 20.2 s with 3,500 kg. At 300 kg a second, its burn
// must have begun at 13.2 s. The strips run on to 26.6 s, when its rerun lands.
import test_tabs { BrowserTab, css, role }
import ./helpers { open_debrief, open_page, text_of }

with test_tabs

test "the readouts of a booster that's down are those of its touchdown" {
  tab = open_page()
  open_debrief(tab, 9)
  readouts = tab.texts(css(".traces strong"))
  expect readouts[..2] == ["0.0 m", "19.5 m/s"]
  expect readouts[3..] == ["184.4 m", "61.9 m/s", "15.0°", "3,500.0 kg", "0%"]
  expect text_of(tab, ".bands span, .now") == "1 | 2 | 3 | at 20.2 s"
}

// The top and the bottom of one strip.
fn scale_of(tab: BrowserTab, label: Str) -> Text {
  text_of(tab, "[aria-label='Trace of {label}'] + .scale span")
}

test "each strip's top and bottom are labeled" {
  tab = open_page()
  open_debrief(tab, 9)
  expect tab.count(css(".scale span")) == 16
  expect scale_of(tab, "fuel") == "5,600.0 kg | 0.0 kg"
  expect scale_of(tab, "tilt") == "20.0° | 0.0°" and scale_of(tab, "throttle") == "100% | 0%"
  expect scale_of(tab, "braking room") == "2,249.8 m | -40.1 m"
}

test "the fuel's trace is level until the handover's dot, and falls from there" {
  tab = open_page()
  open_debrief(tab, 9)
  burn = tab.attribute(css("[aria-label='Trace of fuel'] [stroke='#ffa63d']"), "points") else ""

  // 13.2 s of 26.6 is 119.1 of 240 across, and 3,500 kg of 5,600 is 20 of 32 up from 36.
  expect burn.starts_with("119.1,4 ") and burn.ends_with(" 182.3,16")
  expect tab.count(css("[aria-label='Trace of altitude'] circle[cx='119.1']")) == 1
  expect tab.count(css(".traces circle")) == 2
}

test "the red band ends at the late handover, and the dashed distance comes down to the deck" {
  tab = open_page()
  open_debrief(tab, 9)
  strip = "[aria-label='Trace of distance']"
  band_end =
    number_at(tab, "{strip} .mistiming", "x") + number_at(tab, "{strip} .mistiming", "width")
  expect band_end.is_near(number_at(tab, "{strip} line:first-of-type", "x1") + 1.0, 0.01)

  // The landing limit of 25 m is within 2 units of the strip's zero, which is at 36.
  (_, last_y) = (tab.attribute(css("{strip} .rerun"), "points") else "").cut_text(" 240,")
  expect 34.0 <= (last_y?.to_float() else 0.0) <= 36.0
}

fn number_at(tab: BrowserTab, selector: Str, attribute: Str) -> F64 {
  tab.attribute(css(selector), attribute)?.to_float() else panic("{attribute} isn't a number")
}

test "dragging along a trace replays the flight, until the pointer is let go" {
  tab = open_page()
  open_debrief(tab, 9)
  strip = role(:img, "Trace of fuel")
  tab.point_at(strip, 5.0, 10.0)
  tab.pointer_down()
  tab.point_at(strip, 240.0 * 152.0 / 266.0, 10.0)
  tab.pointer_up()
  tab.point_at(strip, 5.0, 10.0)
  expect text_of(tab, ".clock") == "15.2 s"
  expect tab.texts(css(".traces strong"))[6..] == ["5,000.0 kg", "100%"]
}

test "Last 5 s shows the end of the flight, and dragging goes by it" {
  tab = open_page()
  open_debrief(tab, 1)
  tab.click("Last 5 s")
  expect text_of(tab, ".axis span") == "23.2 s | drag to replay | 28.2 s"
  strip = role(:img, "Trace of drift")
  tab.point_at(strip, 120.0, 10.0)
  tab.pointer_down()
  expect text_of(tab, ".clock") == "25.7 s"
  tab.point_at(strip, 0.0, 10.0)
  expect text_of(tab, ".clock") == "23.2 s"
  tab.point_at(strip, -30.0, 10.0)
  tab.pointer_up()
  expect text_of(tab, ".clock") == "23.2 s"
  expect text_of(tab, ".bands span") == "4"

  tab.click("Last 5 s")
  expect tab.texts(css(".axis span"))[0] == "0 s" and tab.count(css(".limit")) == 0
  expect text_of(tab, ".bands span") == "1 | 2 | 3 | 4"
}

// The number in a label such as "1,204.5 m".
fn number_in(label: Str) -> F64 {
  label.replace(",", "").replace("°", "").cut(' ').0.to_float() else panic("{label} has no number")
}

test "the four limits are in view, where the scale puts them, whether or not they were met" {
  tab = open_page()
  open_debrief(tab, each(1, 20))
  tab.click("Last 5 s")
  expect text_of(tab, ".traces text") == "5 m/s | 25 m | 3 m/s | 5°"
  for (label, limit) in [("distance", 25.0), ("fall speed", 5.0), ("drift", 3.0), ("tilt", 5.0)] {
    (top, bottom) = scale_of(tab, label).cut_text(" | ")
    expect number_in(top) >= limit and number_in(bottom else "") == 0.0
    y = number_at(tab, "[aria-label='Trace of {label}'] .limit", "y1")
    expect y.is_near(36.0 - 32.0 * limit / number_in(top), 0.06)
  }
}

test "the last meters fill the strip, and the switch stays on for the next booster" {
  tab = open_page()
  open_debrief(tab, 1)
  tab.click("Last 5 s")
  descent = tab.attribute(css("[aria-label='Trace of altitude'] [stroke='#f58ad8']"), "points")
  expect descent is some(points) and points.starts_with("0,4 ") and points.ends_with(" 240,36")
  for button in ["Back to the fleet", "Booster 9: In the sea"] { tab.click(button) }

  expect text_of(tab, ".axis span") == "15.2 s | drag to replay | 20.2 s"
  expect scale_of(tab, "fuel") == "5,000.0 kg | 0.0 kg"
}

// Card 2 lasts a fifth of a second, and the cards run out just above the deck.
const short_phases = "/#first_light~coast.0.upright.clock.at_least.1"
  + "~coast.0.upright.altitude.at_most.2800~lean.20.barge.altitude.at_most.660"
  + "~burn.100.barge.fall_speed.at_most.15~descend.4.barge.altitude.at_most.3"

// Returns the labels that show in booster 1's strip of cards, none of which may be clipped.
fn band_labels(tab: BrowserTab) -> Text {
  for button in ["Skip to the end", "Show me one"] { tab.click(button) }

  expect not tab.overflows_horizontally(css(".bands span"))
  tab.texts(css(".bands span")).filter(label => label != "").join(" ")
}

test "a very short phase has no number, and the others have theirs" {
  expect band_labels(open_page(short_phases)) == "3 4 5"
}

test "no label is clipped, for phases of any length on any screen" {
  set_time_limit(120s)

  // Each card has a longer share of the fall than the last, and then the cards run out.
  var link = "/#first_light"
  for altitude in [2990, 2950, 2880, 2770, 2600, 2350, 1950, each(20, 200, 300, 900)] {
    link.add("~coast.0.upright.altitude.at_most.{altitude}")
  }

  tab = open_page(link)
  labels = band_labels(tab)
  expect labels.contains("5 6 7 8") and labels.ends_with("none") == link.ends_with(".900")
  for width in [320, 390, 700, 740, 1100] {
    tab.resize(width, 800)
    expect not tab.overflows_horizontally(css(".bands span"))
  }
}

import test_tabs { BrowserTab, css, wait }
import ./helpers { enter, fly_the_plan, fly_to_the_end, open_page, open_phone, text_of }

with test_tabs

test "the first draft flies by itself, and the scoreboard counts how it ends" {
  tab = open_page()
  expect text_of(tab, ".scoreboard p") == "0 of 20 landed | 0 lost, 20 in the air"
  tab.click("8×")
  wait(6s)
  expect text_of(tab, ".scoreboard p") == "11 of 20 landed | 9 lost, 0 in the air"
  expect tab.is_visible("Play")
}

test "the replay runs at the chosen speed, and holds still while it's paused" {
  tab = open_page()
  tab.type("Flight time", "50")
  wait(1s)
  expect text_of(tab, ".clock") == "5.0 s"
  tab.click("Play")
  wait(1s)
  before = tab.value("Flight time").to_int() else panic("no time")
  wait(1s)
  expect tab.value("Flight time") == "{before + 30}"
}

test "playing from the end starts over" {
  tab = open_page()
  tab.click("Skip to the end")
  tab.click("Play")
  expect text_of(tab, ".clock") == "0.0 s" and tab.is_visible("Pause")
}

// Both lines of the score, and all three buttons, are whole in the sky and clear of each other.
fn expect_clear(tab: BrowserTab) {
  sky = tab.bounding_box(css("canvas"))
  boxes = tab.bounding_boxes(css(".scoreboard, .shots button"))
  for box in boxes {
    expect sky.x <= box.x and box.x + box.width <= sky.x + sky.width
    expect sky.y <= box.y and box.y + box.height <= sky.y + sky.height
  }

  expect boxes.size == 4 and boxes.count(box => box.overlaps(boxes[0])) == 1
  expect not tab.overflows_horizontally(css(".scoreboard, .scoreboard p, .shots"))
}

test "on a narrow phone, the camera's buttons are clear of the score" {
  set_time_limit(120s)
  (width, height) = each((360, 640), (320, 568))
  tab = open_phone(width, height)
  for (threshold, score) in [
    ("1300", "11 of 20 landed | 9 lost, 0 in the air"),
    ("2157", "20 of 20 landed | 0 lost, 0 in the air"),
  ] {
    enter(tab, "Card 1 threshold", threshold)
    _ = fly_to_the_end(tab)
    expect text_of(tab, ".scoreboard p") == score
    expect_clear(tab)
  }

  for shot in ["Whole sky", "Deck", "Follow"] {
    tab.tap(shot)
    expect text_of(tab, ".shots [aria-pressed=true]") == shot
  }
}

test "at any width, the buttons are clear of the score, and don't move as it changes" {
  set_time_limit(120s)
  tab = if each(true, false) { open_phone(320, 568) } else { open_page() }
  enter(tab, "Card 1 threshold", "2157")
  fly_the_plan(tab)
  for width in List.filled_by(17, i => 320 + 8 * i) + [719, 720, 1183, 1184] {
    tab.resize(width, 568)
    tab.type("Flight time", "0")
    expect_clear(tab)
    buttons = tab.bounding_box(css(".shots"))
    tab.click("Skip to the end")
    expect_clear(tab)
    expect tab.bounding_box(css(".shots")) == buttons
  }
}

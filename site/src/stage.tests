import test_tabs { wait }
import ./helpers { open_page, text_of }

with test_tabs

test "the first draft flies by itself, and the scoreboard counts how it ends" {
  tab = open_page()
  expect text_of(tab, ".scoreboard p") == "0 of 20 landed | 0 lost, 20 in the air"
  tab.click("8×")
  wait(6s)
  expect text_of(tab, ".scoreboard p") == "11 of 20 landed | 9 lost, 0 in the air"
  expect tab.is_visible("Play")
}

test "the replay runs at the chosen speed, and holds still while it's paused" {
  tab = open_page()
  tab.type("Flight time", "50")
  wait(1s)
  expect text_of(tab, ".clock") == "5.0 s"
  tab.click("Play")
  wait(1s)
  before = tab.value("Flight time").to_int() else panic("no time")
  wait(1s)
  expect tab.value("Flight time") == "{before + 30}"
}

test "playing from the end starts over" {
  tab = open_page()
  tab.click("Skip to the end")
  tab.click("Play")
  expect text_of(tab, ".clock") == "0.0 s" and tab.is_visible("Pause")
}

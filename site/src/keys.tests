import test_tabs
import ./helpers { headings, open_page, text_of }

with test_tabs

test "each shortcut does what the manual says" {
  tab = open_page()
  tab.press("p")
  expect tab.is_visible("Play")
  tab.click("Remove card 3")
  tab.press("ctrl+z")
  expect tab.is_visible("Fly it again")
  for key in ["ctrl+shift+z", "f", "e"] { tab.press(key) }

  expect headings(tab) == "1. Coast | 2. Lean | 3. Descend"
  expect text_of(tab, ".others") == "20 lost, 0 in the air"
  tab.click("Show me one")
  tab.press("escape")
  expect text_of(tab, ".debrief h2") == "First light"
}

test "the manual gives the limits, and keeps the keys from the page behind it" {
  tab = open_page()
  tab.click("How to play")
  expect text_of(tab, ".landing strong")
    == "distance ≤ 25 m, fall speed ≤ 5 m/s, drift ≤ 3 m/s, tilt ≤ 5°"
  tab.press("p")
  tab.click("Close")
  expect text_of(tab, ".landing strong") == "" and tab.is_visible("Pause")
}

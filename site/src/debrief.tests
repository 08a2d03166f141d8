import test_tabs { BrowserTab, css }
import ./helpers { fly_to_the_end, open_at_the_end, open_mission, open_page, text_of }

with test_tabs

test "the roster gives a booster's result only once it's down" {
  tab = open_page()
  tab.type("Flight time", "201")
  expect text_of(tab, ".roster tbody tr:has([aria-label^='Booster 9:']) > *")
    == "9 | In the air | ← 12.0 | 5,600 | 0.6"
  tab.type("Flight time", "202")
  expect text_of(tab, ".roster .bad") == "In the sea"
  tab.click("Skip to the end")
  expect tab.count(css(".roster .good")) == 11 and tab.count(css(".roster .bad")) == 9
}

test "sorting the roster by wind shows that the headwinds were lost" {
  tab = open_at_the_end()
  tab.click("Wind")
  expect tab.texts(css(".result")).map(it => if it == "Landed" { "o" } else { "x" }).join("")
    == "xxxxxxxxooooooooooxo"
}

// The boosters' numbers, from the top of the roster down.
fn order(tab: BrowserTab) -> List<Text> { tab.texts(css(".roster tbody tr > :first-child")) }

test "the roster is still sorted by wind after a debrief" {
  tab = open_at_the_end()
  tab.click("Wind")
  expect order(tab)[..3] == ["9", "18", "6"]
  for button in ["Booster 9: In the sea", "Back to the fleet"] { tab.click(button) }

  expect order(tab)[..3] == ["9", "18", "6"]
}

test "the roster keeps any column and direction through all but a reload" {
  set_time_limit(120s)
  tab = open_at_the_end()
  by_number = order(tab)
  (column, direction) = each(
    ("#", "descending"),
    ("Result", "ascending"),
    ("Wind", "descending"),
    ("Fuel", "ascending"),
    ("Swell", "descending"),
  )
  tab.click(column)
  if direction == "descending" { tab.click(column) }
  sorted = order(tab)
  expect sorted != by_number

  for button in ["Show me one", "Back to the fleet"] { tab.click(button) }

  expect order(tab) == sorted
  tab.click("Show me one")
  expect fly_to_the_end(tab) == "11" and order(tab) == sorted
  tab.click("Show me one")
  open_mission(tab, 2)
  expect text_of(tab, "th[aria-sort={direction}]") == column
  open_mission(tab, 1)
  tab.click("Skip to the end")
  expect order(tab) == sorted
  tab.reload()
  expect order(tab) == by_number
}

test "a debrief gives the booster's conditions, and each limit that it met or broke" {
  tab = open_at_the_end()
  tab.click("Booster 15: Too fast")
  expect text_of(tab, ".conditions") == "Wind → 10.7 m/s · Fuel 5,389 kg · Swell 0.2 m"
  expect text_of(tab, ".limits .reading") == "17.6 m | 5.3 m/s | 4.8 m/s | 3.6°"
  expect text_of(tab, ".limits .broken > *")
    == "fall speed | 5.3 m/s | over 5 m/s | drift | 4.8 m/s | over 3 m/s"
}

test "stepping through the boosters wraps around, and a new flight closes the debrief" {
  tab = open_at_the_end()
  tab.click("Booster 1: In the sea")
  tab.click("Previous booster")
  expect text_of(tab, ".debrief h2") == "Booster 20: Landed"
  tab.click("Next booster")
  expect text_of(tab, ".debrief h2") == "Booster 1: In the sea"
  tab.click("Fly it again")
  expect tab.count(css(".roster")) == 1
}

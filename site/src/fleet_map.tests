import test_tabs { BrowserTab, css }
import ./helpers {
  best_row, enter, explore, extent, open_mission, open_page, present_row, score_at, summary,
  text_of,
}

with test_tabs

fn columns(tab: BrowserTab) -> List<Text> { tab.texts(css(".fates th"))[1..21] }

test "a threshold's map has its rows, fates, scores and best, at either step" {
  tab = open_page()
  tab.click("Skip to the end")
  expect explore(tab, 1) == "8 boosters land in no row."
  expect extent(tab) == "21 from 1,200 m to 1,400 m"
  expect present_row(tab) == "1,300 m: 11/1,977" and best_row(tab) == "1,380 m: 12/2,038"
  expect tab.texts("1,300 m, booster 1: In the sea") == ["≈"]
  expect tab.texts("1,300 m, booster 7: Skidded") == ["»"]

  tab.click("Step 100")
  expect summary(tab) == "The best is 2,200 m: all twenty land, with 1,969 kg left on average."
  expect extent(tab) == "21 from 300 m to 2,300 m" and best_row(tab) == "2,200 m: 20/1,969"
  for _ in 0..2 {
    expect tab.is_disabled("Undo") and text_of(tab, "[role=tab] small") == "11/20"
    tab.reload()
  }
}

test "the columns can be ordered, and each fate stays under its booster" {
  tab = open_page()
  open_mission(tab, 3)
  expect explore(tab, 1)
    == "Each lands at some value, but no value lands them all. Try another gauge."
  expect extent(tab) == "21 from 460 m to 660 m" and best_row(tab) == "530 m: 12/361"
  present = css(".fates tr:has([aria-current=true]) .fate")
  by_number = tab.texts(present)
  expect columns(tab) == List.filled_by(20, i => "{i + 1}")
  tab.type("Order of the boosters", "by fuel")
  expect columns(tab)[..3] == ["19", "6", "13"]
  expect tab.texts(present) == columns(tab).map(number => by_number[(number.to_int() else 0) - 1])
}

test "ordering by wind puts the lost boosters together, and an edit can leave just one" {
  set_time_limit(120s)
  tab = open_page()
  _ = explore(tab, 1)
  tab.type("Order of the boosters", "by wind")
  expect columns(tab).join(" ") == "9 18 6 1 7 14 13 17 8 5 12 16 20 4 19 11 3 10 15 2"
  expect tab.texts(css(".fates tr:has([aria-label='Fly 1,300 m']) .fate")).join("")
    == "≈≈≈≈»»»»✓✓✓✓✓✓✓✓✓✓▼✓"
  enter(tab, "Card 1 threshold", "1900")
  expect summary(tab) == "1 booster lands in no row." and best_row(tab) == "1,920 m: 19/2,047"
}

test "a throttle's and an angle's rows stop at the ends of their ranges" {
  tab = open_page()
  open_mission(tab, 3)
  tab.click("Explore card 2")
  tab.type("Setting", "throttle")
  _ = summary(tab)
  expect extent(tab) == "11 from 90% to 100%" and best_row(tab) == "95%: 14/390"
  tab.click("Step 10")
  expect summary(tab) == "16 boosters land in no row."
  expect extent(tab) == "8 from 30% to 100%" and best_row(tab) == "100%: 4/292"

  open_mission(tab, 4)
  tab.click("Explore card 1")
  tab.type("Setting", "angle")
  expect summary(tab) == "20 boosters land in no row."
  expect extent(tab) == "16 from 10° to 25°" and best_row(tab) == ""
}

test "an aim has three rows, and no step" {
  tab = open_page()
  open_mission(tab, 2)
  enter(tab, "Card 1 threshold", "2800")
  tab.click("Explore card 4")
  expect tab.is_visible("Step 10")
  tab.type("Setting", "aim")
  expect summary(tab) == "6 boosters land in no row." and not tab.is_visible("Step 10")
  expect extent(tab) == "3 from straight up to against the drift"
  expect present_row(tab) == "straight up: 7/1,726"
  expect score_at(tab, "toward the barge") == "14/1,605"
  expect best_row(tab) == "against the drift: 14/1,606"
}

test "if every row ties, the present one is the best" {
  tab = open_page()
  enter(tab, "Card 1 threshold", "4500")
  for button in ["Explore card 1", "Step 100"] { tab.click(button) }

  expect summary(tab) == "All twenty land at every value tried from 3,500 to 5,000 m."
  expect tab.texts(css(".fates .score")).count(it => it.starts_with("20/1,942")) == 16
  expect extent(tab) == "16 from 3,500 m to 5,000 m" and best_row(tab) == "4,500 m: 20/1,942"
}

test "one map is open at a time, until it's closed, and each fate has its own mark" {
  tab = open_page()
  for button in ["Explore card 1", "Explore card 3"] { tab.click(button) }

  expect text_of(tab, ".map h2") == "3. Burn" and extent(tab) == "21 from 5 m/s to 25 m/s"
  expect Set.of(tab.texts(css(".key .fate"))).size == 6
  tab.click("Close the map")
  expect text_of(tab, ".map h2") == ""
}

test "rows are blank until they're ready, and the best and the summary wait for them all" {
  tab = open_page()
  tab.click("Explore card 1")
  test_tabs.wait(100ms)
  ready = tab.texts(css(".fates .score")).count(score => score != "")
  expect 0 < ready < 21 and tab.count(css(".fates [data-fate]")) == 20 * ready
  expect best_row(tab) == "" and text_of(tab, ".summary") == "Working it out…"
  expect summary(tab) == "8 boosters land in no row." and tab.is_visible("Pause")
}

test "How to play explains the map, with its key" {
  tab = open_page()
  tab.click("How to play")
  expect text_of(tab, ".about-map p").contains("Choose a row to set that value and fly it")
  expect tab.texts(css(".about-map .fate")) == ["✓", "≈", "○", "▼", "»", "/"]
}

import test_tabs { BrowserTab, css }
import ./helpers { explore, my_best, open_at_the_end, text_of }

with test_tabs

// A person's click, which lets go where it pressed, whatever has moved meanwhile.
fn click_slowly(tab: BrowserTab, control: Str) {
  tab.hover(control)
  tab.pointer_down()
  test_tabs.wait(200ms)
  tab.pointer_up()
  test_tabs.wait(200ms)
}

test "a click on a map's row or cell enters the threshold being typed, and then flies the row" {
  set_time_limit(120s)
  tab = open_at_the_end()
  _ = explore(tab, 1)
  tab.type("Card 1 threshold", "1310")
  is_cell = each(false, true)
  click_slowly(
    tab,
    if is_cell { css("[aria-label^='1,380 m, booster 15:']") } else { "Fly 1,380 m" },
  )
  expect tab.value("Card 1 threshold") == "1380" and tab.is_visible("Pause")
  expect text_of(tab, ".debrief h2").starts_with("Booster 15: ") == is_cell
  tab.click("Skip to the end")
  tab.press("escape")
  expect my_best(tab) == "12 landed, with 2,038 kg left on average."
  for threshold in ["1310", "1300"] {
    tab.click("Undo")
    expect tab.value("Card 1 threshold") == threshold
  }
}

test "a click on Last 5 s enters the threshold being typed, and then turns the switch on" {
  tab = open_at_the_end()
  tab.click("Booster 1: In the sea")
  tab.type("Card 1 threshold", "1310")
  click_slowly(tab, "Last 5 s")
  expect tab.is_checked("Last 5 s") and tab.value("Card 1 threshold") == "1310"
}

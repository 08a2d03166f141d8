import test_tabs { BrowserTab, css }
import ./helpers {
  Spot, click_at, enter, explore, fly_the_plan, middle_of, my_best, open_at_the_end, open_debrief,
  open_page, open_phone, summary, tap_at, text_of,
}

with test_tabs

test "a click on a map's row or cell enters the threshold being typed, and then flies the row" {
  set_time_limit(120s)
  tab = open_at_the_end()
  _ = explore(tab, 1)
  tab.type("Card 1 threshold", "1310")
  is_cell = each(false, true)
  control = if is_cell { css("[aria-label^='1,380 m, booster 15:']") } else { "Fly 1,380 m" }
  click_at(tab, middle_of(tab, control), hold: 200ms)
  expect tab.value("Card 1 threshold") == "1380" and tab.is_visible("Pause")
  expect text_of(tab, ".debrief h2").starts_with("Booster 15: ") == is_cell
  tab.click("Skip to the end")
  tab.press("escape")
  expect my_best(tab) == "12 landed, with 2,038 kg left on average."
  for threshold in ["1310", "1300"] {
    tab.click("Undo")
    expect tab.value("Card 1 threshold") == threshold
  }
}

test "a click on Last 5 s enters the threshold being typed, and then turns the switch on" {
  tab = open_at_the_end()
  tab.click("Booster 1: In the sea")
  tab.type("Card 1 threshold", "1310")
  click_at(tab, middle_of(tab, "Last 5 s"), hold: 200ms)
  expect tab.is_checked("Last 5 s") and tab.value("Card 1 threshold") == "1310"
}

type Way = enter_only | enter_first | mouse | finger

// Opens booster 1's debrief and a card's map, types that card's threshold, and presses a control.
// Returns all that's then shown and saved.
fn outcome(card: Int, typed: Str, control: Str, way: Way) -> Text {
  tab = open_page()
  fly_the_plan(tab)
  open_debrief(tab, 1, tick: 50)
  _ = explore(tab, card)
  tab.type("Card {card} threshold", typed)
  if way is :enter_only | :enter_first { tab.press("enter") }
  test_tabs.wait(400ms)
  match way {
    :enter_only => {}
    :enter_first | :mouse => click_at(tab, middle_of(tab, control), hold: 400ms)
    :finger => tap_at(tab, middle_of(tab, control))
  }

  tab.click("Skip to the end")
  _ = summary(tab)
  seen = tab.screen() + (tab.stored(:local, "logbook") else "")
  tab.store(:local, "logbook", none)
  tab.close()
  seen
}

// Card 1's entry moves the map's rows and the debrief. Card 4's makes the map taller, which moves
// its buttons and the replay's, and adds a note above the editor's.
test "a click or a tap after typing does just what it does after Enter" {
  set_time_limit(240s)
  (card, typed, control) = each(
    (1, "1310", "Fly 1,380 m"),
    (1, "1250", css("[aria-label^='1,210 m, booster 3:']")),
    (1, "1310", "Last 5 s"),
    (1, "1310", "Undo"),
    (1, "1310", "Remove card 2"),
    (4, "200", "Step 100"),
    (4, "200", "8×"),
    (4, "200", "Add Burn"),
  )

  expected = outcome(card, typed, control, :enter_first)
  for way in [Way.mouse, Way.finger] { expect outcome(card, typed, control, way) == expected }
}

test "a click or a tap on what the entry takes away does nothing more" {
  set_time_limit(240s)
  expected = outcome(1, "1315", "", :enter_only)
  control = each("Make that change and fly", "Hand over here", "Fly 1,380 m")
  for way in [Way.mouse, Way.finger] { expect outcome(1, "1315", control, way) == expected }
}

test "a click on a buoy opens it, though the entry changes the sky's size" {
  set_time_limit(120s)
  tab = open_at_the_end()
  (before, typed) = each(("0", "200"), ("200", "0"))
  enter(tab, "Card 4 threshold", before)
  _ = explore(tab, 4)
  tab.type("Card 4 threshold", typed)
  sky = tab.bounding_box(css("canvas"))
  click_at(tab, Spot { target: css("canvas"), x: 28.0, y: sky.height - 22.0 }, hold: 1s)
  expect tab.bounding_box(css("canvas")).height != sky.height
  expect text_of(tab, ".debrief h2") == "Booster 9: In the sea"
}

test "a press that's dragged away only enters the threshold, and a double click chooses once" {
  set_time_limit(120s)
  tab = open_at_the_end()
  _ = explore(tab, 1)
  tab.type("Card 1 threshold", "1310")
  tab.hover("Fly 1,380 m")
  tab.pointer_down()
  tab.point_at(css("canvas"), 10.0, 100.0)
  tab.pointer_up()
  test_tabs.wait(1s)
  expect tab.value("Card 1 threshold") == "1310" and tab.is_visible("Fly the new plan")

  tab.type("Card 1 threshold", "1320")
  tab.double_click("Fly 1,380 m")
  test_tabs.wait(1s)
  expect tab.value("Card 1 threshold") == "1380"
}

test "a swipe from a button, or an entry by the keys, leaves no click to come later" {
  set_time_limit(120s)
  tab = open_phone(375, 550)
  tab.type("Card 1 threshold", "1310")
  tab.finger_down("Remove card 2", 5.0, 5.0)
  tab.finger_move("Remove card 2", 5.0, -45.0)
  tab.finger_up()
  tab.press("enter")
  tab.press_in("Fly the new plan", "enter")
  test_tabs.wait(1s)
  expect tab.count(css(".phase")) == 4 and tab.is_visible("Fly it again")
}

import test_tabs
import ./helpers { enter, fly_at, fly_to_the_end, headings, open_mission, open_page, text_of }

with test_tabs

const best_win = "The engine has 3 restarts. Your best is 20 landed, with 2,002 kg left on average."

test "an equal score keeps the earlier plan" {
  tab = open_page()
  expect fly_at(tab, "2400") == "20"
  tab.click("Add Coast")
  expect fly_to_the_end(tab) == "20"
  expect tab.is_visible("All twenty landed, with 2,002 kg left on average!")
  tab.click("Fly my best")
  expect headings(tab) == "1. Coast | 2. Lean | 3. Burn | 4. Descend"
}

test "a best whose plan is missing or can't be read has no button until it's equaled" {
  set_time_limit(120s)
  tab = open_page()
  plan = each("", `,"best_cards":[{"maneuver":"hover"}]`)
  progress = `{"best":{"landed":20,"spare_fuel":2002},"set_aside":[]` + plan + "}"
  tab.store(
    :local,
    "logbook",
    `{"last_mission":"first_light","missions":{"first_light":` + progress + "}}",
  )
  tab.reload()
  expect text_of(tab, ".facts") == best_win and not tab.is_visible("Fly my best")
  expect fly_at(tab, "900") == "7"
  expect text_of(tab, ".facts") == best_win and not tab.is_visible("Fly my best")
  expect fly_at(tab, "2400") == "20"
  expect text_of(tab, ".facts") == best_win and tab.is_visible("Fly my best")
}

test "each mission has its own best to fly, once a booster has landed" {
  tab = open_page()
  expect not tab.is_visible("Fly my best")
  tab.click("Skip to the end")
  expect tab.is_visible("Fly my best")
  open_mission(tab, 5)
  tab.click("Skip to the end")
  expect text_of(tab, "[role=tab] small") == "11/20 | 0/20" and not tab.is_visible("Fly my best")
}

test "the plan that's kept is the one that was flown, even if it's changed while it flies" {
  tab = open_page()
  enter(tab, "Card 1 threshold", "2400")
  tab.click("Fly the new plan")
  enter(tab, "Card 1 threshold", "900")
  for button in ["Skip to the end", "Fly my best"] { tab.click(button) }

  expect tab.value("Card 1 threshold") == "2400"
}

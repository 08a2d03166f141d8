import test_tabs { BrowserTab }
import ./helpers { enter, fly_to_the_end, headings, open_mission, open_page, text_of }

with test_tabs

const best_win = "The engine has 3 restarts. Your best is 20 landed, with 2,002 kg left on average."

// Flies First light with this threshold on its first card, and returns how many landed.
fn fly_at(tab: BrowserTab, threshold: Str) -> Text {
  enter(tab, "Card 1 threshold", threshold)
  fly_to_the_end(tab)
}

test "Fly my best brings back the winning plan, and sets aside the one that it replaces" {
  set_time_limit(120s)
  tab = open_page()
  expect fly_at(tab, "2400") == "20" and fly_at(tab, "900") == "7"
  tab.reload()
  tab.click("Fly my best")
  expect tab.value("Card 1 threshold") == "2400" and tab.is_visible("Pause")
  tab.click("Skip to the end")
  expect tab.is_visible("All twenty landed, with 2,002 kg left on average!")
  tab.reload()
  tab.click("Undo")
  expect tab.value("Card 1 threshold") == "900"
}

test "an equal score keeps the earlier plan" {
  tab = open_page()
  expect fly_at(tab, "2400") == "20"
  tab.click("Add Coast")
  expect fly_to_the_end(tab) == "20"
  expect tab.is_visible("All twenty landed, with 2,002 kg left on average!")
  tab.click("Fly my best")
  expect headings(tab) == "1. Coast | 2. Lean | 3. Burn | 4. Descend"
}

test "a best whose plan is missing or can't be read has no button until it's equaled" {
  set_time_limit(120s)
  tab = open_page()
  plan = each("", `,"best_cards":[{"maneuver":"hover"}]`)
  progress = `{"best":{"landed":20,"spare_fuel":2002},"set_aside":[]` + plan + "}"
  tab.store(
    :local,
    "logbook",
    `{"last_mission":"first_light","missions":{"first_light":` + progress + "}}",
  )
  tab.reload()
  expect text_of(tab, ".facts") == best_win and not tab.is_visible("Fly my best")
  expect fly_at(tab, "900") == "7"
  expect text_of(tab, ".facts") == best_win and not tab.is_visible("Fly my best")
  expect fly_at(tab, "2400") == "20"
  expect text_of(tab, ".facts") == best_win and tab.is_visible("Fly my best")
}

test "each mission has its own best to fly, once a booster has landed" {
  tab = open_page()
  expect not tab.is_visible("Fly my best")
  tab.click("Skip to the end")
  expect tab.is_visible("Fly my best")
  open_mission(tab, 5)
  tab.click("Skip to the end")
  expect text_of(tab, "[role=tab] small") == "11/20 | 0/20" and not tab.is_visible("Fly my best")
}

test "the plan that's kept is the one that was flown, even if it's changed while it flies" {
  tab = open_page()
  enter(tab, "Card 1 threshold", "2400")
  tab.click("Fly the new plan")
  enter(tab, "Card 1 threshold", "900")
  for button in ["Skip to the end", "Fly my best"] { tab.click(button) }

  expect tab.value("Card 1 threshold") == "2400"
}

type Setting = own_plan | friends_link | link_to_my_best | pressed_before | undone | edited_best

test "whatever is on show, Fly my best saves the best plan and costs no other" {
  set_time_limit(120s)
  tab = open_page()
  expect fly_at(tab, "2400") == "20"
  tab.click("Share")
  best_link = tab.copied() else panic("nothing was copied")
  enter(tab, "Card 1 threshold", "900")
  setting = each(Setting.all)
  match setting {
    :own_plan => {}
    :friends_link => tab.visit("/#first_light~coast.0.upright.clock.at_least.7")
    :link_to_my_best => tab.visit("/#{best_link.cut('#').1 else ""}")
    :pressed_before => tab.click("Fly my best")
    :undone => for button in ["Fly my best", "Undo"] { tab.click(button) }
    :edited_best => {
      tab.click("Fly my best")
      enter(tab, "Card 1 threshold", "2000")
    }
  }

  tab.click("Fly my best")
  tab.reload()
  var found: List<Text> = [tab.value("Card 1 threshold")]
  while tab.is_enabled("Undo") {
    tab.click("Undo")
    found.push(tab.value("Card 1 threshold"))
  }

  expect found.join(" ") == if setting == :edited_best { "2400 2000 900" } else { "2400 900" }
}

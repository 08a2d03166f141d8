import test_tabs { css, wait }
import ./helpers { open_at_the_end, open_page, text_of }

with test_tabs

test "README.md's example takes First light from 11 landed to 20" {
  set_time_limit(120s)
  tab = open_at_the_end()
  expect text_of(tab, ".scoreboard strong") == "11"
  tab.click("Show me one")
  expect text_of(tab, ".debrief h2").starts_with("Booster 1: ")
  expect tab.is_visible("Card 1 handed over 1.2 s too late")
  for button in ["Make that change and fly", "Skip to the end"] { tab.click(button) }

  expect tab.value("Card 1 threshold") == "1500" and text_of(tab, ".scoreboard strong") == "15"
  tab.type("Card 1 threshold", "2400")
  expect helpers.fly_to_the_end(tab) == "20"
  expect tab.is_visible("All twenty landed, with 2,002 kg left on average!")
}

test "nothing runs off the side of a phone, a tablet or a laptop" {
  set_time_limit(120s)
  tab = open_at_the_end()
  tab.resize(each(340, 740, 1190), 760)
  expect not tab.overflows_horizontally(css("html"))
  tab.click("Booster 9: In the sea")
  for part in ["html", ".debrief", ".cards"] { expect not tab.overflows_horizontally(css(part)) }
}

test "on a phone, flying brings the sky back into view" {
  tab = open_page()
  tab.resize(390, 700)
  tab.click("Fly it again")
  wait(1s)
  expect tab.bounding_box(css("canvas")).y > -1.0
}

test "a debrief that's opened from the foot of the roster starts at its top" {
  set_time_limit(120s)
  tab = open_at_the_end()
  tab.resize(each(390, 1280), 600)
  tab.click("Booster 20: Landed")
  wait(1s)
  expect 0.0 <= tab.bounding_box(css(".debrief h2")).y < 590.0
}

test "with reduced motion, the page opens on the result" {
  tab = open_page()
  tab.set_reduced_motion(true)
  tab.reload()
  expect tab.is_visible("Play") and text_of(tab, ".scoreboard strong") == "11"
}

test "with reduced motion, a link opens on its result too" {
  tab = open_page()
  tab.set_reduced_motion(true)
  tab.visit("/#fumes~coast.0.upright.clock.at_least.7")
  expect tab.is_visible("Play") and text_of(tab, ".others") == "20 lost, 0 in the air"
}

test "with reduced motion, arriving by a link logs no score for the plan that it covers" {
  tab = test_tabs.open_blank_tab()
  tab.set_reduced_motion(true)
  tab.visit("/#{each("first_light", "fumes")}~coast.0.upright.clock.at_least.7")
  expect text_of(tab, ".others") == "20 lost, 0 in the air"
    and text_of(tab, "[role=tab] small") == ""
}

test "with reduced motion, a link that's refused opens on the result of one's own plan" {
  tab = test_tabs.open_blank_tab()
  tab.set_reduced_motion(true)
  tab.visit("/#42~fumes")
  expect tab.is_visible("Play") and text_of(tab, "[role=tab] small") == "11/20"
}

type Arrival = reload | link | mission_tab | next_mission

test "with reduced motion, however a person arrives, nothing plays until they ask" {
  tab = open_page()
  tab.set_reduced_motion(true)
  helpers.enter(tab, "Card 1 threshold", "2400")
  expect helpers.fly_to_the_end(tab) == "20"
  arrival = each(Arrival.all)
  match arrival {
    :reload => tab.reload()
    :link => tab.visit("/#fumes~coast.0.upright.clock.at_least.7")
    :mission_tab => helpers.open_mission(tab, 4)
    :next_mission => tab.click("Next mission")
  }

  expect tab.is_visible("Play") and text_of(tab, ".others").ends_with(" 0 in the air")

  // The result has been seen, so it's logged, unless it's a shared plan's.
  expect text_of(tab, "[aria-selected=true] small")
    == if arrival == :link { "" } else { "{text_of(tab, ".scoreboard strong")}/20" }
  tab.click("Fly it again")
  expect tab.is_visible("Pause")
}

test "random use doesn't break the page" {
  set_time_limit(120s)
  open_page().run_random_steps(80)
}

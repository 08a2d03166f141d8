import json
import test_tabs { BrowserTab, css, open_blank_tab }
import ./rules/missions { Mission }
import ./rules/progress { Progress }

// Few frames keep the tests quick.
pub fn open_page(address: Str = "/") -> BrowserTab {
  tab = open_blank_tab()
  tab.set_frame_rate(5)
  tab.resize(1440, 900)
  tab.visit(address)
  tab
}

pub fn text_of(tab: BrowserTab, selector: Str) -> Text { tab.texts(css(selector)).join(" | ") }

pub fn headings(tab: BrowserTab) -> Text { text_of(tab, ".phase h3") }

pub fn enter(tab: BrowserTab, field: Str, text: Str) {
  tab.type(field, text)
  tab.press("enter")
}

// Flies the plan as it now stands, and returns how many boosters landed.
pub fn fly_to_the_end(tab: BrowserTab) -> Text {
  tab.click(css(".fly"))
  tab.click("Skip to the end")
  text_of(tab, ".scoreboard strong")
}

// Opens the page with the first draft already flown, and the camera at rest.
pub fn open_at_the_end() -> BrowserTab {
  tab = open_page()
  tab.click("Skip to the end")
  test_tabs.wait(2s)
  tab
}

// Missions are numbered from 1.
pub fn open_mission(tab: BrowserTab, number: Int) {
  tab.click(css("[role=tab]:nth-child({number})"))
}

// What the browser's storage holds for a mission.
pub fn saved_progress(tab: BrowserTab, mission: Mission) -> Progress {
  text = tab.stored(:local, "logbook") else return Progress()
  Progress.salvage(json.parse(text).at("missions").at(mission.name))
}

import json
import test_tabs { BrowserTab, css, open_blank_tab }
import ./rules/missions { Mission }
import ./rules/progress { Progress }

// A link to First light's first draft.
pub const first_draft_link = "/#156~first_light~coast.0.upright.altitude.at_most.1300"
  + "~lean.20.barge.altitude.at_most.660~burn.100.barge.fall_speed.at_most.15"
  + "~descend.4.barge.altitude.at_most.0"

// A friend's plan that wins Night storm.
pub const storm_link = "/#night_storm~lean.25.barge.braking_room.at_most.0"
  + "~burn.100.barge.fall_speed.at_most.10~descend.4.against_drift.altitude.at_most.0"

// Few frames keep the tests quick.
pub fn open_page(address: Str = "/") -> BrowserTab {
  tab = open_blank_tab()
  tab.set_frame_rate(5)
  tab.resize(1440, 900)
  tab.visit(address)
  tab
}

pub fn open_phone(width: Int, height: Int, address: Str = "/") -> BrowserTab {
  tab = open_blank_tab()
  tab.set_frame_rate(5)
  tab.add_touch_screen()
  tab.resize(width, height)
  tab.visit(address)
  tab
}

pub fn text_of(tab: BrowserTab, selector: Str) -> Text { tab.texts(css(selector)).join(" | ") }

pub fn headings(tab: BrowserTab) -> Text { text_of(tab, ".phase h3") }

pub fn enter(tab: BrowserTab, field: Str, text: Str) {
  tab.type(field, text)
  tab.press("enter")
}

// It uses the keyboard.
pub fn move_first_card_down(tab: BrowserTab) {
  tab.focus(css(".cards li:first-child > button"))
  for key in ["space", "down", "space"] { tab.press(key) }
}

// Flies the plan as it now stands.
pub fn fly_the_plan(tab: BrowserTab) { tab.click(css(".fly")) }

// Returns how many boosters landed.
pub fn fly_to_the_end(tab: BrowserTab) -> Text {
  fly_the_plan(tab)
  tab.click("Skip to the end")
  text_of(tab, ".scoreboard strong")
}

// Flies the plan with this threshold on its first card, and returns how many landed.
pub fn fly_at(tab: BrowserTab, threshold: Str) -> Text {
  enter(tab, "Card 1 threshold", threshold)
  fly_to_the_end(tab)
}

// Opens the page with the first draft already flown, and the camera at rest.
pub fn open_at_the_end() -> BrowserTab {
  tab = open_page()
  tab.click("Skip to the end")
  test_tabs.wait(2s)
  tab
}

// Skips to the end of the replay and selects a booster. With a `tick`, it then goes back to that.
pub fn open_debrief(tab: BrowserTab, booster: Int, tick: Int? = none) {
  tab.click("Skip to the end")
  tab.click(css("[aria-label^='Booster {booster}:']"))
  if tick is some(moment) { tab.type("Flight time", "{moment}") }
}

// A point of a target, as `point_at` takes one.
pub data Spot { target: Text, x: F64, y: F64 }

// This goes by the page, since a test can't aim at a control that's disabled, as Undo is at first.
pub fn middle_of(tab: BrowserTab, control: Str) -> Spot {
  box = tab.bounding_box(control)
  Spot { target: css("main"), x: box.x + box.width / 2.0, y: box.y + box.height / 2.0 }
}

// A person's click, which lets go where it pressed, whatever has moved while it was held.
pub fn click_at(tab: BrowserTab, spot: Spot, hold: Duration = 0ms) {
  tab.point_at(spot.target, spot.x, spot.y)
  tab.pointer_down()
  test_tabs.wait(hold)
  tab.pointer_up()

  // If the control has moved, the page sends its click a moment later.
  if hold > 0ms { test_tabs.wait(200ms) }
}

pub fn tap_at(tab: BrowserTab, spot: Spot) {
  tab.finger_down(spot.target, spot.x, spot.y)
  tab.finger_up()
  test_tabs.wait(200ms)
}

pub fn my_best(tab: BrowserTab) -> Text {
  text_of(tab, ".facts").cut_text("Your best is ").1 else ""
}

// Presses Share, and returns what follows the link's #.
pub fn copy_fragment(tab: BrowserTab) -> Text {
  tab.click("Share")
  tab.copied()?.cut('#').1 else panic("no link was copied")
}

// Missions are numbered from 1.
pub fn open_mission(tab: BrowserTab, number: Int) {
  tab.click(css("[role=tab]:nth-child({number})"))
}

// Waits for the map's last row, and returns its summary.
pub fn summary(tab: BrowserTab) -> Text {
  test_tabs.wait(250ms)
  text_of(tab, ".summary")
}

pub fn explore(tab: BrowserTab, card: Int) -> Text {
  tab.click("Explore card {card}")
  summary(tab)
}

// The map's rows, as in "21 from 1,200 m to 1,400 m".
pub fn extent(tab: BrowserTab) -> Text {
  values = tab.texts(css(".fates .value"))
  "{values.size} from {values.first() else ""} to {values.last() else ""}"
}

// These give a row's value and its score, as in "1,300 m: 11/1,977".
pub fn present_row(tab: BrowserTab) -> Text { row_with(tab, "[aria-current=true]") }

pub fn best_row(tab: BrowserTab) -> Text { row_with(tab, ".best").replace(" (best)", "") }

fn row_with(tab: BrowserTab, mark: Str) -> Text {
  row = ".fates tr:has({mark})"
  tab.texts(css("{row} .value, {row} .score")).join(": ")
}

pub fn score_at(tab: BrowserTab, value: Str) -> Text {
  row = tab.texts(css(".fates .value")).find(value) else panic("no row has that value")
  tab.texts(css(".fates .score"))[row].replace(" (best)", "")
}

// What the browser's storage holds for a mission.
pub fn saved_progress(tab: BrowserTab, mission: Mission) -> Progress {
  text = tab.stored(:local, "logbook") else return Progress()
  Progress.salvage(json.parse(text).at("missions").at(mission.name))
}

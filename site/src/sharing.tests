import test_tabs
import ./helpers { enter, headings, open_mission, open_page, text_of }

with test_tabs

const one_coast = "/#fumes~coast.0.upright.clock.at_least.7"

test "a copied link carries the mission and the plan" {
  tab = open_page()
  open_mission(tab, 3)
  enter(tab, "Card 1 threshold", "543")
  tab.click("Share")
  address = tab.copied() else panic("nothing was copied")
  expect address.starts_with("http")
  tab.click("Reset")
  open_mission(tab, 1)

  friend = open_page("/#{address.cut('#').1 else ""}")
  expect text_of(friend, ".debrief h2") == "On fumes" and friend.value("Card 1 threshold") == "543"
  expect friend.is_visible("Fly it again")
}

test "opening a link doesn't cost a person their own plan" {
  tab = open_page(one_coast)
  expect headings(tab) == "1. Coast"
  if each(true, false) { tab.click("Undo") } else { tab.reload() }
  expect headings(tab) == "1. Lean | 2. Burn | 3. Descend"
}

test "a change to a shared plan survives a reload" {
  tab = open_page(one_coast)
  tab.click("Add Burn")
  tab.reload()
  expect headings(tab) == "1. Coast | 2. Burn"
}

test "Undo brings back a person's own plan after a shared one was changed, even after a reload" {
  tab = open_page()
  enter(tab, "Card 1 threshold", "2400")
  tab.visit("/#first_light~coast.0.upright.clock.at_least.7")
  tab.click("Add Burn")
  tab.reload()
  expect tab.is_enabled("Undo")
  tab.click("Undo")
  expect tab.value("Card 1 threshold") == "2400"
}

test "going back and forth by Undo and Redo doesn't make a shared plan one's own" {
  tab = open_page(one_coast)
  tab.click("Undo")
  tab.click("Redo")
  expect headings(tab) == "1. Coast"
  tab.reload()
  expect headings(tab) == "1. Lean | 2. Burn | 3. Descend"
}

test "a broken link says so, and leaves the plan alone" {
  tab = open_page("/#fumes~coast.0.upr")
  expect tab.is_visible("That link doesn't hold a plan that can be flown.")
  expect text_of(tab, ".debrief h2") == "First light"
}

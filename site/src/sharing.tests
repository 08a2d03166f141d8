import test_tabs { BrowserTab }
import ./helpers {
  copy_fragment, enter, fly_the_plan, fly_to_the_end, headings, move_first_card_down, open_mission,
  open_page, saved_progress, storm_link, text_of,
}

with test_tabs

const one_coast = "/#fumes~coast.0.upright.clock.at_least.7"
const refusal = "That link doesn't hold a plan that can be flown."

test "a copied link carries the mission and the plan" {
  tab = open_page()
  open_mission(tab, 3)
  enter(tab, "Card 1 threshold", "543")
  tab.click("Share")
  address = tab.copied() else panic("nothing was copied")
  expect address.starts_with("http")
  tab.click("Reset")
  open_mission(tab, 1)

  friend = open_page("/#{address.cut('#').1 else ""}")
  expect text_of(friend, ".debrief h2") == "On fumes" and friend.value("Card 1 threshold") == "543"
  expect friend.is_visible("Fly it again")
}

test "opening a link doesn't cost a person their own plan" {
  tab = open_page(one_coast)
  expect headings(tab) == "1. Coast"
  if each(true, false) { tab.click("Undo") } else { tab.reload() }
  expect headings(tab) == "1. Lean | 2. Burn | 3. Descend"
}

test "a change to a shared plan survives a reload" {
  tab = open_page(one_coast)
  tab.click("Add Burn")
  tab.reload()
  expect headings(tab) == "1. Coast | 2. Burn"
}

test "going back and forth by Undo and Redo doesn't make a shared plan one's own" {
  tab = open_page(one_coast)
  tab.click("Undo")
  tab.click("Redo")
  expect headings(tab) == "1. Coast"
  tab.reload()
  expect headings(tab) == "1. Lean | 2. Burn | 3. Descend"
}

test "a broken link says so, and leaves the plan alone" {
  tab = open_page("/#fumes~coast.0.upr")
  expect tab.is_visible(refusal)
  expect text_of(tab, ".debrief h2") == "First light"
}

test "a copied link opens as its plan, and every shorter start of it changes nothing" {
  set_time_limit(120s)
  tab = open_page()
  if each(false, true) {
    for _ in 0..4 { tab.click("Remove card 1") }
  }

  (fragment, cards) = (copy_fragment(tab), headings(tab))
  tab.click("Add Lean")
  open_mission(tab, 3)
  tab.click("Pause")
  tab.click("Dismiss")
  saved = tab.stored(:local, "logbook")
  for size in 1..fragment.size {
    tab.visit("/#{fragment[..size]}")
    expect text_of(tab, ".debrief h2") == "On fumes"
    expect headings(tab) == "1. Lean | 2. Burn | 3. Descend" and tab.is_visible(refusal)
    tab.click("Dismiss")
  }

  expect tab.stored(:local, "logbook") == saved
  tab.visit("/#{fragment}")
  expect text_of(tab, ".debrief h2") == "First light" and headings(tab) == cards
  expect not tab.is_visible(refusal)
}

fn storm_score(tab: BrowserTab) -> Text { text_of(tab, "[role=tab]:nth-child(5) small") }

fn has_no_best(tab: BrowserTab) -> Bool {
  storm_score(tab) == "" and text_of(tab, ".facts") == "The engine has 1 restart."
}

test "a shared plan says that it is one, and winning the last mission offers no next" {
  tab = open_page(storm_link)
  expect tab.is_visible("This is a shared plan. Undo brings back your own.")
  tab.click("Skip to the end")
  expect text_of(tab, ".scoreboard strong") == "20" and not tab.is_visible("Next mission")
}

test "a shared plan is flown and tallied, but sets no best" {
  tab = test_tabs.open_blank_tab()
  is_still = each(false, true)
  tab.set_frame_rate(5)
  tab.set_reduced_motion(is_still)
  tab.visit(storm_link)
  if not is_still { tab.click("Skip to the end") }
  expect text_of(tab, ".scoreboard .landed") == "20 of 20 landed" and has_no_best(tab)
  expect tab.is_visible("All twenty landed, with 931 kg left on average!")
  expect fly_to_the_end(tab) == "20"
  for button in ["Undo", "Redo"] { tab.click(button) }

  expect fly_to_the_end(tab) == "20" and has_no_best(tab)
}

test "once a shared plan is changed, only the flights that start from then on count" {
  tab = open_page(storm_link)
  enter(tab, "Card 2 threshold", "11")
  for button in ["Skip to the end", "Play", "Skip to the end"] { tab.click(button) }

  expect text_of(tab, ".scoreboard strong") == "20" and has_no_best(tab)
  expect fly_to_the_end(tab) == "20" and storm_score(tab) == "20/20"
  expect text_of(tab, ".facts")
    == "The engine has 1 restart. Your best is 20 landed, with 941 kg left on average."
}

// What a person can do with a shared plan, short of changing it.
type Move =
  | undo
  | redo
  | reset
  | fly_best
  | reload
  | other_mission
  | link_again
  | still_slider
  | other_tab

fn try_move(tab: BrowserTab, move: Move) {
  match move {
    :undo => if tab.is_enabled("Undo") { tab.click("Undo") }
    :redo => if tab.is_enabled("Redo") { tab.click("Redo") }
    :reset => tab.click("Reset")
    :fly_best => tab.click("Fly my best")
    :reload => tab.reload()
    :other_mission => for number in [1, 5] { open_mission(tab, number) }
    :link_again => tab.visit(storm_link)
    :still_slider => tab.type("Card 2 throttle", tab.value("Card 2 throttle"))
    :other_tab => {
      other = open_page()
      enter(other, "Card 1 threshold", "650")
      other.close()
    }
  }
}

test "whatever is done short of changing it, a shared plan is neither scored nor saved" {
  set_time_limit(120s)
  tab = open_page(storm_link)

  // The person's own plan has four cards, and lands only some.
  tab.click("Add Coast")
  tab.type("Card 4 speed", "5")
  expect fly_to_the_end(tab) == "14"
  first = each(Move.all)
  for second in Move.all {
    tab.visit(storm_link)
    for move in [first, second] {
      try_move(tab, move)
      tab.click("Skip to the end")
    }

    _ = fly_to_the_end(tab)

    expect storm_score(tab) == "14/20"

    // Only the shared plan has three cards.
    saved = saved_progress(tab, :night_storm)
    expect saved.cards?.size != 3 and saved.set_aside.all(cards => cards.size != 3)
  }
}

test "swapping two cards that are alike doesn't make a shared plan one's own" {
  tab = open_page("{one_coast}~coast.0.upright.clock.at_least.7")
  move_first_card_down(tab)
  expect fly_to_the_end(tab) == "0" and text_of(tab, "[role=tab] small") == ""
}

type Adoption = changed | changed_back | undone_and_redone | linked_again | linked_then_reset

test "a flight counts however a person comes back to a plan that they've made their own" {
  set_time_limit(120s)
  tab = open_page(storm_link)
  enter(tab, "Card 2 threshold", "11")
  how = each(Adoption.all)
  if how != :changed { tab.click("Undo") }
  if how is :linked_again | :linked_then_reset { tab.visit(storm_link) }
  if how == :undone_and_redone {
    for button in ["Undo", "Redo"] { tab.click(button) }
  }

  if how == :linked_then_reset {
    for button in ["Reset", "Undo"] { tab.click(button) }
  }

  if how != :linked_again { fly_the_plan(tab) }
  expect has_no_best(tab)
  tab.click("Skip to the end")
  expect storm_score(tab) == "20/20"
}

test "a shared plan counts once it's been made one's own in another tab" {
  (first, second) = (open_page(storm_link), open_page(storm_link))
  for button in ["Add Coast", "Undo"] { second.click(button) }

  expect fly_to_the_end(first) == "20" and storm_score(first) == "20/20"
}

test "a flight of one's own counts even if the plan is changed while it runs" {
  tab = open_page()
  tab.click("Remove card 3")
  tab.click("Skip to the end")
  expect text_of(tab, "[role=tab] small") == "11/20"
}

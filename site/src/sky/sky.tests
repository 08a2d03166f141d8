// The canvas is 712 pixels wide here. The first draft's splashes run from 184.4 m left of the barge
// (booster 9) to 148.5 m right of it (booster 6). With their margins, that makes 1.608 pixels to
// the meter, and puts the middle of the deck at 388.
import test_tabs { BrowserTab, css, wait }
import ../helpers {
  Spot, click_at, enter, fly_to_the_end, open_at_the_end, open_mission, open_page, text_of,
}

with test_tabs

fn deck_y(tab: BrowserTab) -> F64 { tab.bounding_box(css("canvas")).height - 104.0 }

fn color_at(tab: BrowserTab, x: F64, above_deck: F64) -> (Int, Int, Int) {
  color = tab.color_at(css("canvas"), x, deck_y(tab) - above_deck)
  (color.r, color.g, color.b)
}

fn in_sky(tab: BrowserTab, x: F64, above_deck: F64) -> Spot {
  Spot { target: css("canvas"), x, y: deck_y(tab) - above_deck }
}

test "a click on a splash or a buoy opens its debrief, and one on empty sky closes it" {
  tab = open_at_the_end()
  click_at(tab, in_sky(tab, 627.0, -6.0))
  expect text_of(tab, ".debrief h2") == "Booster 6: In the sea"
  click_at(tab, in_sky(tab, 28.0, -82.0))
  expect text_of(tab, ".debrief h2") == "Booster 9: In the sea"
  tab.press("right")
  expect text_of(tab, ".debrief h2") == "Booster 10: Landed"
  click_at(tab, in_sky(tab, 100.0, 400.0))
  expect tab.count(css(".limits")) == 0
}

// Flies First light with this threshold in card 1, and lets the camera settle.
fn open_splashes(threshold: Str, shot: Str, width: Int, height: Int) -> BrowserTab {
  tab = open_page()
  enter(tab, "Card 1 threshold", threshold)
  _ = fly_to_the_end(tab)
  tab.click(shot)
  tab.resize(width, height)
  wait(2s)
  tab
}

// Clicks each point of the window from the fleet's view, and expects the debrief that's named.
fn expect_opened(tab: BrowserTab, clicks: [(F64, F64, Str)]) {
  sky = tab.bounding_box(css("canvas"))
  for (x, y, heading) in clicks {
    tab.press("escape")
    click_at(tab, Spot { target: css("canvas"), x: x - sky.x, y: y - sky.y })
    expect text_of(tab, ".debrief h2").cut(':').0 == heading
  }
}

test "in the Deck's close-up, a click anywhere in a splash's rings opens it" {
  set_time_limit(120s)
  tab = open_splashes("1400", "Deck", 1920, 950)
  expect_opened(tab, [
    (1397.0, 833.0, "Booster 1"),
    (1457.0, 833.0, "Booster 1"),
    (1397.0, 349.0, "First light"),
    // Only booster 18 came down further to the right, so this is the last buoy but one.
    (1262.0, 882.0, "Booster 6"),
  ])

  tab.resize(1440, 900)
  wait(1s)
  expect_opened(tab, [(1020.0, 770.0, "Booster 1")])
}

test "in a very large window, a click on a splash opens it with the first camera too" {
  set_time_limit(120s)
  tab = open_splashes("1600", "Follow", 2560, 1300)
  expect_opened(tab, [(689.0, 1182.0, "Booster 9"), (1825.0, 1182.0, "Booster 18")])
}

test "the buoys show the landings and the losses, in their order along the sea" {
  tab = open_at_the_end()
  buoys = List.filled_by(20, rank => match color_at(tab, 28.25 + 34.5 * F64(rank), -89.0) {
    (94, 234, 160) => "o"
    (10, 15, 29) => "x"
    else => "?"
  })

  expect buoys.join("") == "xxxxoooooooooooxxxxx"
}

test "the yellow stripe covers the 25 m in which a landing counts" {
  tab = open_page()
  tab.click("Pause")
  tab.click("Deck")
  wait(3s)

  // The close-up has 5.086 pixels to the meter, so the stripe runs from 229 to 483.
  stripe = [226.0, 231.0, 481.0, 486.0].map(x => color_at(tab, x, -3.0) == (255, 210, 63))
  expect stripe == [false, true, true, false]
}

test "Night storm's barge stands out in the wide shot, on any screen" {
  set_time_limit(120s)
  tab = open_page()
  open_mission(tab, 5)
  tab.click("Pause")
  (width, height) = each((390, 800), (1440, 900), (2560, 1440))
  tab.resize(width, height)
  wait(2s)

  // Every fourth pixel of the left half is tried, through the hull and then through the
  // searchlights.
  across = tab.bounding_box(css("canvas")).width.to_int_clamped(0) / 8
  for (above_deck, least_red, least_count) in [(-5.0, 200, 4), (40.0, 120, 2)] {
    reds = List.filled_by(across, i => color_at(tab, 4.0 * F64(i), above_deck).0)
    expect reds.count(red => red >= least_red) >= least_count
  }
}

test "the selected booster stands solid where it landed" {
  tab = open_at_the_end()
  tab.click("Deck")
  tab.click("Booster 2: Landed")
  wait(2s)

  // Its middle is 3.7 m right of the deck's, and this is 25 m up its side.
  expect color_at(tab, 356.0 + 4.2 * 5.086, 127.0) == (244, 247, 255)
  expect color_at(tab, 356.0 - 3.2 * 5.086, 127.0) != (244, 247, 255)
}

test "a trail reaches its splash in the color of the card that was in control" {
  tab = open_at_the_end()

  // Booster 6 had got as far as the pink Descend, and booster 9 was still on the orange Burn.
  click_at(tab, in_sky(tab, 627.0, -6.0))
  wait(400ms)
  expect color_at(tab, 617.0, 3.0) == (245, 138, 216)
  click_at(tab, in_sky(tab, 92.0, -6.0))
  wait(400ms)
  expect color_at(tab, 82.0, 3.0) == (255, 166, 61)
}

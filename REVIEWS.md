# Reviews

## 2027-01-08, of 978a60b

One bug was found, and it's a narrow one.

### Bug: your own plan is lost if your first change to a shared plan happens to match it

**Input.** Start in a browser with nothing saved.

1. In First light, set card 1's threshold to 2400. That's your plan.
2. Open this link, which differs from it only in having 1300 there: `/#156~first_light~coast.0.upright.altitude.at_most.1300~lean.20.barge.altitude.at_most.660~burn.100.barge.fall_speed.at_most.15~descend.4.barge.altitude.at_most.0`
3. Set card 1's threshold to 2400, and press Undo once. It has 1300 again.
4. Reload.

**The right answer.** Undo brings back the plan with 2400. README.md says that a plan that's replaced by a shared one "is set aside for good, and Undo goes back through those on any later visit". That's what happens if you type 2401 in step 3.

**What it did.** The plan has 1300, Undo is disabled, and the plan with 2400 is nowhere in the browser's storage. Nothing warns of it.

It was also lost in these ways:

- By changing mission and coming back, in place of the reload.
- By typing 900 in step 3, in place of the Undo.
- With no typing: in steps 1 and 3, open booster 1, go to 5.0 s and press "Hand over here". The plan with 2157 is lost.
- By a slider. Your Lean has 20° and the link's has 21°. Press Left three times on its angle, and reload. Only the plan with 18° is left, though yours is kept if you press Right first.

### For the owner to decide

These are gaps that README.md names, or that look deliberate. They aren't counted as bugs.

- **Should "Hand over here" work at more moments?** It's disabled wherever an earlier reading meets the whole-number threshold too. With card 1 at 2400 in First light, that's 78 of the 139 moments of booster 1's Descend. On the clock gauge, 5.3 s is refused and 5.0 s works. The line says why.
- **Should older links still open?** The link above, without its `156~` and its last card, opens as a plan of three cards, with no warning. Your own plan is kept.
- **Should the diagnosis offer a change that lands fewer of the fleet?** It did for 18 of 319 lost boosters, in plans with a gauge or an amount changed at random. It gives the new count, but not the old one beside it.
- **Should a logbook that can't be read at all be kept, or mentioned?** With its last three characters cut off by hand, the page started afresh without a word, and the next change of mission wrote over every plan and score. I found no way for the page itself to cut it.

### What was tried, and held

All but the last of these used the built site in Chromium.

- 161 random shared plans of three or eight cards, over the five missions. All 82 presses of "Hand over here" came true, moved one threshold and were undone in one step. Each diagnosis that was flown gave what it said, and the first rows of 32 maps matched their flights. The longest flight took 100 s, and the slowest debrief opened in 0.55 s.
- Double clicks on the roster and on Remove, an emulated double tap on "Hand over here" at three phone sizes, a drag that ends outside its trace, and each of the twenty buoys. No real phone was tried.
- Thresholds that were blank, fractional, huge or out of range, and one that was still being typed when another control was pressed.
- Links that were cut, badly escaped or had huge numbers, a link opened twice, Back and Forward, two tabs, and full storage.
- The diagnosis against a search of every value of every threshold, for 597 lost boosters in the first drafts and in spoiled plans. It never missed a change that would have landed the booster.

## 2027-01-08, a second review, of d291b48

Two more bugs were found. Neither loses data. The code hasn't changed since the review above, so its bug is still open.

### Bug: in a large window, a click on the middle of a splash opens nothing

**Input.** Start with nothing saved, in a window whose page is 1920 × 950.

1. In First light, set card 1's threshold to 1400, fly the plan and skip to the end.
2. Choose the Deck camera, and let it settle. Booster 1's splash is the pair of rings to the right of the barge.
3. Click the middle of the rings, at (1397, 833).

**The right answer.** Booster 1's debrief opens. SPEC.md says that "selecting any splash opens its instrument traces", and the page itself says "Select a splash or a red buoy to see why." The same steps work at 1440 × 900.

**What it did.** Nothing opened. A click on the very top of the outer ring did open it.

It also happens with Follow, the camera that the page starts with:

- At 2560 × 1300, with 1600 in card 1, a click on the middle of either splash opens nothing (boosters 9 and 18).
- At 3840 × 2000, with the same plan, the top of the ring fails too.
- At 1920 × 950, with 1650 in card 1, the middle of booster 18's splash works, but 17 pixels to its right doesn't, though that's still within the inner ring.

### Bug: on a phone, scrolling over the traces loses the moment that you chose

**Input.** Start with nothing saved, on a touch screen of 375 × 550. This was Chromium's emulation, and not a real phone.

1. In First light, skip to the end and open booster 1.
2. Scroll the fuel trace to the middle of the screen, and drag along it to 5.0 s. The line gives card 1 and altitude ≤ 2,157 m, but it and its button are now above the top of the screen.
3. Scroll back to the button, by a swipe straight down that starts a little left of the middle of the drift trace.
4. Press "Hand over here".

**The right answer.** A swipe that scrolls the page leaves the replay at 5.0 s, and card 1 gets 2157. TICKET.md has you find the moment on the traces and then press the button, and says that this works on a phone.

**What it did.** The page scrolled, and the replay also jumped to 13.0 s, where the finger first came down. The line changed to match, and the press set card 2's threshold to 798. The same happened at 390 × 750 and 844 × 340, and a swipe from the altitude or the fuel trace moved the replay too. The traces take up over half of the screen's width, so they're where a thumb is likely to land.

### For the owner to decide

These are the browser's own ways, so they aren't counted as bugs, but each can change a plan unawares.

- **Should a scroll that starts on a card's slider move it?** On the emulated phone, one took a Burn's throttle from 100% to 38%. A slider on a bare page does the same.
- **Should F fly the plan while a gauge's menu has the focus?** It picks "fall speed" instead, so card 1's altitude ≤ 1300 became fall speed ≤ 20, and nothing flew. Undo takes it back.
- **Should Ctrl+Z be the page's Undo once a threshold has been entered?** Type 2400, press Enter and then Ctrl+Z. The field shows 1300, but the saved plan keeps 2400 until you leave the field.

### What was tried, and held

All of it used the built site in Chromium.

- The brief's three rules, checked apart from the program against the readouts at every tick of 80 flights of random plans (23,441 ticks). Each handover, ignition, use of fuel, landing and incident agreed.
- About 3,000 random moves, a quarter of them at a phone's size, against a model of Undo, Redo and what's saved. They mixed edits, links, Reset, "Fly my best", missions and reloads.
- 55 rows from anywhere in a map, among changes of its setting, step and order. Each gave the twenty fates that it showed when it was flown.
- Undo, Reset, Remove and a change of mission while a card was being moved, and dragging a card whose threshold was half typed.
- A tab that was frozen, or brought back by Back, after another had saved plans and scores. A slider dragged with a second tab open, and storage blocked outright.
- Links with a query or with escaped tildes, the roster's sort by each column, and where the focus goes as a debrief opens and closes.

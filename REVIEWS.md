# Reviews

## 2027-01-08, of 978a60b

One bug was found, and it's a narrow one.

### Bug: your own plan is lost if your first change to a shared plan happens to match it

**Input.** Start in a browser with nothing saved.

1. In First light, set card 1's threshold to 2400. That's your plan.
2. Open this link, which differs from it only in having 1300 there: `/#156~first_light~coast.0.upright.altitude.at_most.1300~lean.20.barge.altitude.at_most.660~burn.100.barge.fall_speed.at_most.15~descend.4.barge.altitude.at_most.0`
3. Set card 1's threshold to 2400, and press Undo once. It has 1300 again.
4. Reload.

**The right answer.** Undo brings back the plan with 2400. README.md says that a plan that's replaced by a shared one "is set aside for good, and Undo goes back through those on any later visit". That's what happens if you type 2401 in step 3.

**What it did.** The plan has 1300, Undo is disabled, and the plan with 2400 is nowhere in the browser's storage. Nothing warns of it.

It was also lost in these ways:

- By changing mission and coming back, in place of the reload.
- By typing 900 in step 3, in place of the Undo.
- With no typing: in steps 1 and 3, open booster 1, go to 5.0 s and press "Hand over here". The plan with 2157 is lost.
- By a slider. Your Lean has 20° and the link's has 21°. Press Left three times on its angle, and reload. Only the plan with 18° is left, though yours is kept if you press Right first.

### For the owner to decide

These are gaps that README.md names, or that look deliberate. They aren't counted as bugs.

- **Should "Hand over here" work at more moments?** It's disabled wherever an earlier reading meets the whole-number threshold too. With card 1 at 2400 in First light, that's 78 of the 139 moments of booster 1's Descend. On the clock gauge, 5.3 s is refused and 5.0 s works. The line says why.
- **Should older links still open?** The link above, without its `156~` and its last card, opens as a plan of three cards, with no warning. Your own plan is kept.
- **Should the diagnosis offer a change that lands fewer of the fleet?** It did for 18 of 319 lost boosters, in plans with a gauge or an amount changed at random. It gives the new count, but not the old one beside it.
- **Should a logbook that can't be read at all be kept, or mentioned?** With its last three characters cut off by hand, the page started afresh without a word, and the next change of mission wrote over every plan and score. I found no way for the page itself to cut it.

### What was tried, and held

All but the last of these used the built site in Chromium.

- 161 random shared plans of three or eight cards, over the five missions. All 82 presses of "Hand over here" came true, moved one threshold and were undone in one step. Each diagnosis that was flown gave what it said, and the first rows of 32 maps matched their flights. The longest flight took 100 s, and the slowest debrief opened in 0.55 s.
- Double clicks on the roster and on Remove, an emulated double tap on "Hand over here" at three phone sizes, a drag that ends outside its trace, and each of the twenty buoys. No real phone was tried.
- Thresholds that were blank, fractional, huge or out of range, and one that was still being typed when another control was pressed.
- Links that were cut, badly escaped or had huge numbers, a link opened twice, Back and Forward, two tabs, and full storage.
- The diagnosis against a search of every value of every threshold, for 597 lost boosters in the first drafts and in spoiled plans. It never missed a change that would have landed the booster.

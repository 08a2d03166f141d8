// Copies a link to the plan, and opens one that someone else copied.
import browser
import router
import widgets/toasts
import ./arrivals
import ./desk
import ./replay
import ./rules/link { Shared }

pub action copy_link() {
  skip if running

  here = window.location.href
  address =
    "{here.cut('#').0}#{link.encode(Shared { mission: desk.mission, cards: desk.plan.cards() })}"
  if await Clipboard.write(address) {
    toasts.show("A link to this plan has been copied.", kind: :success)
  } else {
    toasts.show("This browser wouldn't copy the link. It's {address}", kind: :error, duration: 0s)
  }
}

task open_link {
  restart on router.fragment()

  text = router.fragment()
  if text.is_empty() { return }
  if link.decode(text) is some(shared) {
    arrivals.open_linked(shared.mission, shared.cards)
    toasts.show("This is a shared plan. Undo brings back your own.")
  } else {
    toasts.show("That link doesn't hold a plan that can be flown.", kind: :warning)
  }

  // Otherwise a reload would open the link again, over any changes.
  router.replace("#")
}

// This has to start after open_link, or it would log the score of a replay that the link replaces.
task arrive { replay.spare_the_motion() }

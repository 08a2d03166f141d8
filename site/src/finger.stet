// A finger that lands on a slider or a trace may be about to scroll the page, and the browser only
// says so later, by canceling it.
import browser

// A browser has decided whether to scroll by the time that a finger has gone this many pixels.
const slop = 16.0

// `top` is where the control was when the finger landed, and `value` is what it has picked since.
data Touch { id: Int, x: F64, y: F64, top: F64, value: Int? = none }

type State =
  // No finger is down, or one has turned out to be dragging. Picks are passed on.
  | free
  // A finger is down, and its latest pick is held.
  | undecided(Touch)
  // The page is being scrolled, and picks are dropped until the touch ends. This matters for a
  // slider, which goes by touch events, since the browser goes on sending those when it has stopped
  // sending pointer events. A second finger that lands on one during a scroll would set it.
  | scrolling

// Passes on the values that a control picks. Those that a finger picks are held until it has been
// lifted or has gone sideways, and are dropped if it scrolls.
pub helper scroll_guard(on.pick: Int) {
  var state = State.free

  pub fn pick(value: Int) {
    match @state {
      :free => on.pick(value)
      :undecided(touch) => @state = :undecided(Touch { ..touch, value })
      :scrolling => {}
    }
  }

  // These listeners come before the control's own.
  pub fn watch(control: Element) {
    control.on_pointerdown(event => land(event, control), capture: true)
    control.on_pointermove(event => follow(event), capture: true)
    control.on_pointerup(event => lift(event, control), capture: true)

    // The finger that landed here has begun to scroll.
    control.on_pointercancel(
      event => @state = if event.pointer_type == "touch" { :scrolling } else { :free }
    )

    // A touch that had no pointerdown has landed during another finger's scroll.
    control.on_touchstart(
      _ => if @state is :free { @state = :scrolling },
      capture: true,
      passive: true,
    )
    control.on_touchend(_ => if @state is :scrolling { @state = :free })
    control.on_touchcancel(_ => @state = :free)
  }

  fn land(event: browser.PointerEvent, control: Element) {
    @state = if event.pointer_type == "mouse" {
      :free
    } else {
      :undecided(Touch {
        id: event.pointer_id,
        x: event.client_x,
        y: event.client_y,
        top: top_of(control),
      })
    }
  }

  fn follow(event: browser.PointerEvent) {
    :undecided(touch) = @state else return
    (across, down) = ((event.client_x - touch.x).abs(), (event.client_y - touch.y).abs())
    if event.pointer_id == touch.id and across > down and across.hypot(down) > slop {
      release(touch.value)
    }
  }

  // If the control has moved, the finger was stopping a page that was still gliding.
  fn lift(event: browser.PointerEvent, control: Element) {
    :undecided(touch) = @state else return
    if event.pointer_id != touch.id { return }
    release(if top_of(control) == touch.top { touch.value } else { none })
  }

  fn release(held: Int?) {
    @state = :free
    if held is some(value) { on.pick(value) }
  }
}

fn top_of(control: Element) -> F64 { control.get_bounding_client_rect().y }

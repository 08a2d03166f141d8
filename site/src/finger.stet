// A finger that lands on a slider or a trace may be about to scroll the page, and the browser only
// says so later, by canceling it.
import browser

// A browser has decided whether to scroll by the time that a finger has gone this many pixels.
const slop = 16.0

// `top` is where the control was when the finger landed, and `value` is what it has picked since.
data Touch { id: Int, x: F64, y: F64, top: F64, value: Int? = none }

type State = free | undecided(Touch) | scrolling

// Passes on the values that a control picks. Those that a finger picks are held until it has been
// lifted or has gone sideways, and are dropped if it scrolls.
pub helper scroll_guard(on.pick: Int) {
  var state = State.free

  pub fn pick(value: Int) {
    if @state is :free { return on.pick(value) }
    if edit @state is :undecided(touch) { touch.value = value }
  }

  // These listeners come before the control's own.
  pub fn watch(control: Element) {
    control.on_pointerdown(event => land(event, control), capture: true)
    control.on_pointermove(event => follow(event), capture: true)
    control.on_pointerup(event => lift(event, control), capture: true)

    // A slider still hears a finger that's scrolling, though it has no pointer.
    control.on_pointercancel(
      event => @state = if event.pointer_type == "touch" { :scrolling } else { :free }
    )
    control.on_touchstart(
      _ => if @state is :free { @state = :scrolling },
      capture: true,
      passive: true,
    )
    control.on_touchend(_ => if @state is :scrolling { @state = :free })
    control.on_touchcancel(_ => @state = :free)
  }

  fn land(event: browser.PointerEvent, control: Element) {
    @state = if event.pointer_type == "mouse" {
      :free
    } else {
      :undecided(Touch {
        id: event.pointer_id,
        x: event.client_x,
        y: event.client_y,
        top: top_of(control),
      })
    }
  }

  fn follow(event: browser.PointerEvent) {
    :undecided(touch) = @state else return
    (across, down) = ((event.client_x - touch.x).abs(), (event.client_y - touch.y).abs())
    if event.pointer_id == touch.id and across > down and across.hypot(down) > slop {
      release(touch.value)
    }
  }

  // If the control has moved, the finger was stopping a page that was still gliding.
  fn lift(event: browser.PointerEvent, control: Element) {
    :undecided(touch) = @state else return
    if event.pointer_id != touch.id { return }
    release(if top_of(control) == touch.top { touch.value } else { none })
  }

  fn release(held: Int?) {
    @state = :free
    if held is some(value) { on.pick(value) }
  }
}

fn top_of(control: Element) -> F64 { control.get_bounding_client_rect().y }

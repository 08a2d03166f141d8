// Pressing a control enters a threshold that's being typed, which can move the control before the
// press is over. The browser then sends it no click, so this does.
import browser

// A mouse's click can drift by this many pixels, even off its control.
const drift = 4.0

// A tap enters a threshold only after the finger has lifted, and well within this time.
const tap_delay = 500ms

// `box` is where the control was when it was pressed.
data Press { control: HTMLElement, box: DOMRect, x: F64, y: F64 }

// Whether the press that's under way has entered a threshold.
pub var has_entered = false

// The press whose control hasn't had its click yet.
var unanswered: Press? = none

// The control of the latest press, if that entered a threshold.
var entered_by: HTMLElement? = none

pub fn note_entry() { @has_entered = true }

pub fn watch() {
  window.on_pointerdown(event => begin(event), capture: true)
  window.on_pointerup(event => let_go(event), capture: true)
  window.on_pointercancel(_ => forget(), capture: true)
  window.on_mousedown(event => if event.detail <= 1 { @entered_by = none }, capture: true)
  window.on_click(event => hear_click(event), capture: true)

  // Enter and Tab enter a threshold without a press.
  window.on_keydown(event => if not event.repeat { forget() }, capture: true)
  window.on_keyup(_ => if @unanswered is none { @has_entered = false }, capture: true)
}

fn forget() {
  settle.stop()
  @unanswered = none
  @has_entered = false
}

fn control_of(event: MouseEvent) -> HTMLElement? {
  event.target?.as<Element>()?.closest("button, input, label, canvas")?.as<HTMLElement>()
}

fn begin(event: MouseEvent) {
  if settle.running { forget() }
  @unanswered = none
  if event.button == 0 and control_of(event) is some(control) {
    box = control.get_bounding_client_rect()
    @unanswered = Press { control, box, x: event.client_x, y: event.client_y }
  }
}

// A press that's dragged off its control is no click.
fn let_go(event: browser.PointerEvent) {
  press = @unanswered else return forget()
  (x, y) = (event.client_x, event.client_y)
  is_inside = press.box.left <= x <= press.box.right and press.box.top <= y <= press.box.bottom
  if is_inside or (x - press.x).hypot(y - press.y) <= drift or event.pointer_type == "touch" {
    settle(press.control)
  } else {
    forget()
  }
}

// The browser sends no click at all if a disabled button has moved under the pointer.
action settle(control: HTMLElement) {
  restart if running

  await race(() => await until @has_entered, () => await sleep(tap_delay))
  if @has_entered { @entered_by = control }

  // The browser's own click goes first, and `has_entered` has to last through either.
  await sleep(0ms)
  answer()
  await sleep(0ms)
  forget()
}

fn hear_click(event: MouseEvent) {
  // The rest of a double click would land on whatever has taken the control's place.
  if event.detail > 1 and @entered_by is some(first) and control_of(event) != first {
    event.prevent_default()
    event.stop_propagation()
  }

  if control_of(event) == @unanswered?.control { @unanswered = none } else { answer() }
}

action answer() {
  overlap if running

  press = @unanswered.take() else return
  if @has_entered and press.control.is_connected { await press.control.click() }
}

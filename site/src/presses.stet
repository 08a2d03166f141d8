// Pressing a control enters a threshold that's being typed, and the entry can move that control
// before the press is over. The browser's click then misses it. This file has such a press act on
// what was pressed.
//
// The events of one press come in this order, and the functions below follow it.
//
//     mouse         finger        function      what it does
//     pointerdown   pointerdown   go_down       The control is now owed a click.
//                   pointerup     let_go
//     mousedown     mousedown     begin_clicks  The focus then leaves the field.
//     change        change        note_entry    The page is redrawn, and the control may move.
//     pointerup                   let_go        A press that was dragged away is forgotten.
//     click         click         hear_click    If it missed the control, the control is clicked.
//     (a timer)     (a timer)     finish        The same if no click came, and then the press ends.
import browser

// A mouse's click can stray by this many pixels, even off its control.
const slop = 4.0

// A tap enters a threshold only after the finger has lifted, and well within this time.
const tap_delay = 500ms

// A control, where it was when it was pressed, and where the pointer was.
data Target { control: HTMLElement, box: DOMRect, x: F64, y: F64 }

// `owed` is none once the control has had its click, or if the press is on no control.
data Press { owed: Target? = none, has_entered: Bool = false }

var press = Press {}

// The control whose press entered a threshold. This outlasts the press, to cover a double click.
var entered_by: HTMLElement? = none

pub fn watch() {
  window.on_pointerdown(event => go_down(event), capture: true)
  window.on_mousedown(event => begin_clicks(event), capture: true)
  window.on_pointerup(event => let_go(event), capture: true)
  window.on_click(event => hear_click(event), capture: true)
  ignore_scrolls_and_keys()
}

fn go_down(event: MouseEvent) {
  if finish.running { forget() }
  @press.owed = none
  if event.button == 0 and control_of(event) is some(control) {
    box = control.get_bounding_client_rect()
    @press.owed = Target { control, box, x: event.client_x, y: event.client_y }
  }
}

// `detail` counts the clicks of a double click, so this is the first of a new run.
fn begin_clicks(event: MouseEvent) {
  if event.detail <= 1 { @entered_by = none }
}

// A threshold's field calls this as it's entered.
pub fn note_entry() { @press.has_entered = true }

fn let_go(event: browser.PointerEvent) {
  Target { control, box, x: from_x, y: from_y } = @press.owed else return forget()
  (x, y) = (event.client_x, event.client_y)
  is_inside = box.left <= x <= box.right and box.top <= y <= box.bottom
  if is_inside or (x - from_x).hypot(y - from_y) <= slop or event.pointer_type == "touch" {
    finish(control)
  } else {
    forget()
  }
}

fn hear_click(event: MouseEvent) {
  // The rest of a double click would land on whatever has taken the control's place.
  if event.detail > 1 and @entered_by is some(first) and control_of(event) != first {
    event.prevent_default()
    event.stop_propagation()
  }

  if control_of(event) == @press.owed?.control { @press.owed = none } else { send_owed_click() }
}

// This starts as the pointer lifts, and waits for the events that follow that.
action finish(control: HTMLElement) {
  restart if running

  await race(() => await until @press.has_entered, () => await sleep(tap_delay))
  if @press.has_entered { @entered_by = control }

  // The browser's own click goes first. It sends none if a disabled button has moved in.
  await sleep(0ms)
  send_owed_click()

  // The press has to last through that click, for `click_guard`.
  await sleep(0ms)
  forget()
}

// It's an action so that its callers needn't wait for the click.
action send_owed_click() {
  overlap if running

  target = @press.owed.take() else return
  if @press.has_entered and target.control.is_connected { await target.control.click() }
}

fn forget() {
  finish.stop()
  @press = Press {}
}

// A scroll or a key ends a press without a click. Enter and Tab also enter a threshold, which
// mustn't be put down to the next press.
fn ignore_scrolls_and_keys() {
  window.on_pointercancel(_ => forget(), capture: true)
  window.on_keydown(event => if not event.repeat { forget() }, capture: true)
  window.on_keyup(_ => if @press.owed is none { @press.has_entered = false }, capture: true)
}

fn control_of(event: MouseEvent) -> HTMLElement? {
  event.target?.as<Element>()?.closest("button, input, label, canvas")?.as<HTMLElement>()
}

// A canvas is one control with many things on it, and an entry can move those too. So its view
// tells this what's under the pointer at the mousedown and at the click, and this picks the first
// if a threshold was entered between them.
pub helper click_guard(on.pick: Int?) {
  var pressed: Int? = none

  pub fn note_press(under: Int?) { @pressed = under }

  pub fn click(under: Int?) {
    on.pick(if @press.has_entered { @pressed } else { under })
  }
}

// A press that leaves a field makes its entry, which can move the page before the press is over.
// All that's done about that is here.
//
// - With a mouse, the pressed control captures the pointer, so it gets the click wherever it moves.
//   It's still the browser's own click, so a control that's removed or disabled gets none.
// - A tap leaves the field after the finger has lifted, when there's no pointer left to capture. So
//   the entry waits, in `wait_for_tap`, until the browser has chosen what to click.
// - `steady_rows` stops a table's rows from changing places under the pointer. That's only for the
//   eye, since the click would reach its control anyway.
//
// A new kind of control that acts on a click has to match `controls`. A new kind of field that
// makes its entry when it's left has to be an <input>, and to call `wait_for_tap` first, as `Field`
// does. Add either to the test of every kind of control, in presses.tests.
import browser

// What acts on a click. A field or a select has acted by the time that the button is down.
const controls = "button, [type=checkbox], label:has([type=checkbox]), [role=treeitem], .tree-arrow"

// A control that has captured the pointer, and where it was when it was pressed.
var captured: (Element, DOMRect)? = none
var is_down = false

// A browser follows a tap with a mouse's down and up, and this is true between the two.
var is_tap_landing = false

task follow_presses {
  document.on_pointerdown(event => capture(event), capture: true)
  document.on_pointermove(event => release_if_dragged_off(event), capture: true)
  document.on_pointerup(_ => (@is_down, @captured) = (false, none), capture: true)
  document.on_mousedown(_ => @is_tap_landing = not @is_down, capture: true)
  document.on_mouseup(_ => @is_tap_landing = false, capture: true)
  await sleep(forever)
}

fn capture(event: browser.PointerEvent) {
  (@is_down, @captured) = (true, none)
  if document.query_selector("input:focus") is none { return }
  control = event.target_element?.closest(controls) else return
  control.set_pointer_capture(event.pointer_id)
  @captured = (control, control.get_bounding_client_rect())
}

fn release_if_dragged_off(event: browser.PointerEvent) {
  (control, box) = @captured else return
  if box.left <= event.client_x <= box.right and box.top <= event.client_y <= box.bottom { return }
  control.release_pointer_capture(event.pointer_id)
}

// Returns at once unless a tap is landing, and in any case before its click is handled.
pub fn wait_for_tap() {
  if @is_tap_landing { await until not @is_tap_landing }
}

// `shown` follows `rows`, except from a call of `hold` until that press is over.
pub helper steady_rows<Row: Copy + Owned>(rows: List<Row>) {
  var held: List<Row>? = none
  pub live shown = @held else rows

  pub fn hold() { @held = rows }

  task let_go {
    run while @held is not none

    await Window.wait_for(["click", "auxclick", "pointercancel", "keydown", "blur"])
    @held = none
  }
}

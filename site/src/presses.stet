// A press that leaves a field makes its entry, which can move the page before the press is over.
// This keeps the click for the control that was pressed. It's still the browser's own click, so a
// control that's removed or disabled gets none.
import browser

// What acts on a click. A field or a select has acted by the time that the button is down.
const controls = "button, [type=checkbox], label:has([type=checkbox]), [role=treeitem], .tree-arrow"

// A control that has captured the pointer, and where it was when it was pressed.
var held: (Element, DOMRect)? = none
var is_down = false

// A tap moves the focus after the finger has lifted, when there's no pointer left to capture. So
// its entry waits while this is true, which is until the browser has chosen what to click.
pub var is_tap_landing = false

task follow_presses {
  document.on_pointerdown(event => hold(event), capture: true)
  document.on_pointermove(event => let_go_if_dragged_off(event), capture: true)
  document.on_pointerup(_ => (@is_down, @held) = (false, none), capture: true)
  document.on_mousedown(_ => @is_tap_landing = not @is_down, capture: true)
  document.on_mouseup(_ => @is_tap_landing = false, capture: true)
  await sleep(forever)
}

fn hold(event: browser.PointerEvent) {
  (@is_down, @held) = (true, none)
  if document.query_selector("input:focus") is none { return }
  control = event.target_element?.closest(controls) else return
  control.set_pointer_capture(event.pointer_id)
  @held = (control, control.get_bounding_client_rect())
}

fn let_go_if_dragged_off(event: browser.PointerEvent) {
  (control, box) = @held else return
  if box.left <= event.client_x <= box.right and box.top <= event.client_y <= box.bottom { return }
  control.release_pointer_capture(event.pointer_id)
}

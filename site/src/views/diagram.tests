import test_tabs { BoundingBox, BrowserTab, css, open_blank_tab, open_tab }
import ../helpers { is_inside, open_blocks, open_plan }
import ../rules/examples { Example }
import ../rules/helpers as shapes { group, part }
import ../rules/plan { Plan }

with test_tabs

fn middle(box: BoundingBox) -> (F64, F64) { (box.x + box.width / 2.0, box.y + box.height / 2.0) }

fn is_left_of(a: BoundingBox, b: BoundingBox) -> Bool { a.x + a.width <= b.x }

fn is_near(a: F64, b: F64) -> Bool { (a - b).abs() < 2.0 }

test "what must all work is drawn in a line, and alternatives are stacked and wired to a gate" {
  tab = open_plan(Example.false_backup.plan())
  [main, center, backup, center_again] = tab.bounding_boxes(css(".tile")) else panic("four tiles")
  [request, answer] = tab.bounding_boxes(css(".terminal")) else panic("two terminals")
  gate = tab.bounding_box(css(".gate circle"))
  expect is_left_of(request, main) and is_left_of(main, center) and main.y == center.y
  expect is_left_of(center, gate) and is_left_of(gate, answer)
  expect main.y + main.height < backup.y and (backup.x, center_again.x) == (main.x, center.x)
  expect is_near(middle(gate).1, middle(answer).1)

  // Each site's two tiles have a wire between them.
  wires = tab.bounding_boxes(css(".wires polyline"))
  for left in [main, backup] {
    expect wires.any(
      wire => is_near(middle(wire).1, middle(left).1)
        and is_near(middle(wire).0, (left.x + left.width + center.x) / 2.0)
    )
  }
}

test "a shared part has one color in all its places, which no other has" {
  tab = open_tab("/")
  expect tab.texts(css(".tile[data-hue='1'] strong")) == List.filled(3, "Tallinn data center")
  expect tab.texts(css(".tile[data-hue='2'] strong")) == List.filled(2, "Tartu data center")
  expect tab.count(css(".tile[data-hue]")) == 5
}

test "a group that's selected is the only block marked, until another plan is opened" {
  tab = open_plan(Example.false_backup.plan())
  tab.click(css(".frame strong", text: "Land Register"))
  expect tab.texts(css(".drawing [aria-current=true] strong")) == ["Land Register"]
  expect tab.count(css(".drawing [aria-current=true]")) == 1
  tab.click("Start from")
  tab.click("Parental benefit application")
  expect tab.count(css(".drawing [aria-current=true]")) == 0
}

test "a service that's a vote has its own frame, with its gate and its uptime" {
  tab = open_blocks([part(0), part(1), part(2), part(3)], [90, 90, 90, 90])
  tab.click("At least")
  expect tab.texts(css(".frame small, .gate")) == ["At least 2 of 4 · 99.63%", "2"]
  tab.type("Number that must work", "3")
  expect tab.texts(css(".frame small, .gate")) == ["At least 3 of 4 · 94.77%", "3"]
}

fn zoom_in(tab: BrowserTab, times: Int) {
  for _ in 0..times { tab.click("Zoom in") }
}

fn frame_of(tab: BrowserTab) -> BoundingBox { tab.bounding_box(css(".zoomable-frame")) }

test "Tab brings a group's label into view, so that Enter doesn't select one unseen" {
  tab = open_tab("/")
  zoom_in(tab, 3)
  tab.click("Edit")
  for _ in 0..3 { tab.press("tab") }
  expect is_inside(tab.bounding_box(css(".frame strong", text: "Sign-in")), frame_of(tab))
  tab.press("enter")
  expect tab.value("Group's name") == "Sign-in"
}

test "Shift and Tab from the zoom buttons shows the last part" {
  tab = open_tab("/")
  zoom_in(tab, 2)
  tab.press_in("Zoom in", "shift+tab")
  expect is_inside(tab.bounding_box(css(".tile:focus", showing: "Tartu")), frame_of(tab))
}

test "at twice the size, each block is inside the frame while it has the focus" {
  set_time_limit(120s)
  tab = open_tab("/")
  zoom_in(tab, 1)
  width = tab.bounding_box(css(".drawing")).width
  tab.focus(css(".zoomable-frame"))
  frame = frame_of(tab)

  // There are 9 groups and 15 places. The frame is in the window, so the page needn't scroll.
  for key in List.filled(24, "tab") + List.filled(23, "shift+tab") {
    tab.press(key)
    expect is_inside(tab.bounding_box(css(".drawing :focus")), frame)
    expect is_same_place(frame_of(tab), frame)
    expect is_near(tab.bounding_box(css(".drawing")).width, width)
  }
}

// Where the drawing is in its frame, wherever the page has scrolled to.
fn position_of_drawing(tab: BrowserTab) -> BoundingBox {
  (box, frame) = (tab.bounding_box(css(".drawing")), frame_of(tab))
  BoundingBox { ..box, x: box.x - frame.x, y: box.y - frame.y }
}

fn is_same_place(a: BoundingBox, b: BoundingBox) -> Bool { is_inside(a, b) and is_inside(b, a) }

// The words on the group that has the focus. For a part, or a group with none, it's the whole
// block.
fn focused_box(tab: BrowserTab) -> BoundingBox {
  words = css(".frame:focus :is(strong, small)")
  if tab.count(words) == 0 { return tab.bounding_box(css(".drawing :focus")) }
  lines = tab.bounding_boxes(words)
  (top, bottom) = (lines[0], lines[lines.size - 1])
  BoundingBox {
    ..top,
    width: max(top.width, bottom.width),
    height: bottom.y + bottom.height - top.y,
  }
}

// What has to show of a box: each way, all of it, or its middle if it's too large.
fn to_show(box: BoundingBox, within: BoundingBox) -> BoundingBox {
  var needed = box
  if box.width > within.width { (needed.x, needed.width) = (middle(box).0, 0.0) }
  if box.height > within.height { (needed.y, needed.height) = (middle(box).1, 0.0) }
  needed
}

// A drawing that's taller than the window.
fn tall() -> Plan {
  shapes.plan_of([group(:one, List.filled_by(14, at => part(at % 2)))], [99, 99])
}

// A drawing that's shrunk to fit, with a group that has no label and one that has no members.
fn wide() -> Plan {
  shapes.plan_of([group(:all, List.filled_by(9, at => part(at % 2))), group(:one, [])], [99, 99])
}

test "at any zoom, the keyboard's focus is shown, and the diagram moves only if it has to" {
  set_time_limit(120s)
  desk = (1280, 800)
  phone = (390, 500)
  cases = [
    (Example.benefit.plan(), desk, 2),
    (Example.benefit.plan(), phone, 3),
    (tall(), desk, 1),
    (wide(), desk, 3),
    (wide(), phone, 0),
  ]
  (plan, (width, height), presses) = cases[each(0..cases.size)]
  screen = BoundingBox { x: 0.0, y: 0.0, width: F64(width), height: F64(height) }
  tab = open_plan(plan)
  tab.resize(width, height)
  stops = tab.count(css(".drawing button"))
  zoom_in(tab, presses)
  tab.focus(css(".zoomable-frame"))
  var before = position_of_drawing(tab)
  for key in List.filled(stops, "tab") + List.filled(stops - 1, "shift+tab") {
    tab.press(key)
    (box, frame, after) = (focused_box(tab), frame_of(tab), position_of_drawing(tab))
    needed = to_show(box, frame)
    expect is_inside(needed, frame) and is_inside(to_show(needed, screen), screen)
    expect is_near(after.width, before.width)
    was = BoundingBox { ..box, x: box.x + before.x - after.x, y: box.y + before.y - after.y }
    if is_inside(was, frame) { expect is_same_place(after, before) }
    before = after
  }
}

test "a click or a tap on a block that's partly in view doesn't move the diagram" {
  is_touch = each(false, true)
  is_drill = each(false, true)
  tab = open_blank_tab()
  if is_touch { tab.add_touch_screen() }
  tab.visit("/")
  if is_drill { tab.click("Try an outage") }
  zoom_in(tab, 1)
  tab.focus(css(".zoomable-frame"))
  tab.press("tab")
  before = position_of_drawing(tab)
  frame = frame_of(tab)
  cut = tab.bounding_boxes(css(".tile"))
      .first_where(tile => tile.overlaps(frame) and not is_inside(tile, frame))
    else panic("the frame's edge cuts a part")
  (x, y) = (max(cut.x - frame.x, 0.0) + 5.0, max(cut.y - frame.y, 0.0) + 5.0)
  if is_touch {
    tab.finger_down(css(".zoomable-frame"), x, y)
    tab.finger_up()
  } else {
    tab.point_at(css(".zoomable-frame"), x, y)
    tab.pointer_down()
    tab.pointer_up()
  }

  expect tab.count(css(if is_drill { ".tile.failing:focus" } else { ".tile.twin:focus" })) == 1
  expect is_same_place(position_of_drawing(tab), before)
}

import test_tabs { BoundingBox, BrowserTab, css, open_tab }
import ../helpers { open_blocks, open_plan }
import ../rules/examples { Example }
import ../rules/helpers as shapes { part }

with test_tabs

fn middle(box: BoundingBox) -> (F64, F64) { (box.x + box.width / 2.0, box.y + box.height / 2.0) }

fn is_left_of(a: BoundingBox, b: BoundingBox) -> Bool { a.x + a.width <= b.x }

fn is_near(a: F64, b: F64) -> Bool { (a - b).abs() < 2.0 }

test "what must all work is drawn in a line, and alternatives are stacked and wired to a gate" {
  tab = open_plan(Example.false_backup.plan())
  [main, center, backup, center_again] = tab.bounding_boxes(css(".tile")) else panic("four tiles")
  [request, answer] = tab.bounding_boxes(css(".terminal")) else panic("two terminals")
  gate = tab.bounding_box(css(".gate circle"))
  expect is_left_of(request, main) and is_left_of(main, center) and main.y == center.y
  expect is_left_of(center, gate) and is_left_of(gate, answer)
  expect main.y + main.height < backup.y and (backup.x, center_again.x) == (main.x, center.x)
  expect is_near(middle(gate).1, middle(answer).1)

  // Each site's two tiles have a wire between them.
  wires = tab.bounding_boxes(css(".wires polyline"))
  for left in [main, backup] {
    expect wires.any(
      wire => is_near(middle(wire).1, middle(left).1)
        and is_near(middle(wire).0, (left.x + left.width + center.x) / 2.0)
    )
  }
}

test "a shared part has one color in all its places, which no other has" {
  tab = open_tab("/")
  expect tab.texts(css(".tile[data-hue='1'] strong")) == List.filled(3, "Tallinn data center")
  expect tab.texts(css(".tile[data-hue='2'] strong")) == List.filled(2, "Tartu data center")
  expect tab.count(css(".tile[data-hue]")) == 5
}

test "a group that's selected is the only block marked, until another plan is opened" {
  tab = open_plan(Example.false_backup.plan())
  tab.click(css(".frame strong", text: "Land Register"))
  expect tab.texts(css(".drawing [aria-current=true] strong")) == ["Land Register"]
  expect tab.count(css(".drawing [aria-current=true]")) == 1
  tab.click("Start from")
  tab.click("Parental benefit application")
  expect tab.count(css(".drawing [aria-current=true]")) == 0
}

test "a service that's a vote has its own frame, with its gate and its uptime" {
  tab = open_blocks([part(0), part(1), part(2), part(3)], [90, 90, 90, 90])
  tab.click("At least")
  expect tab.texts(css(".frame small, .gate")) == ["At least 2 of 4 · 99.63%", "2"]
  tab.type("Number that must work", "3")
  expect tab.texts(css(".frame small, .gate")) == ["At least 3 of 4 · 94.77%", "3"]
}

fn zoom_in(tab: BrowserTab, times: Int) {
  for _ in 0..times { tab.click("Zoom in") }
}

// The browser rounds its measurements, so this allows half a pixel.
fn is_inside(inner: BoundingBox, outer: BoundingBox) -> Bool {
  inner.x >= outer.x - 0.5
    and inner.y >= outer.y - 0.5
    and inner.x + inner.width <= outer.x + outer.width + 0.5
    and inner.y + inner.height <= outer.y + outer.height + 0.5
}

fn frame_of(tab: BrowserTab) -> BoundingBox { tab.bounding_box(css(".zoomable-frame")) }

test "Tab brings a group's label into view, so that Enter doesn't select one unseen" {
  tab = open_tab("/")
  zoom_in(tab, 3)
  tab.click("Edit")
  for _ in 0..3 { tab.press("tab") }
  expect is_inside(tab.bounding_box(css(".frame strong", text: "Sign-in")), frame_of(tab))
  tab.press("enter")
  expect tab.value("Group's name") == "Sign-in"
}

test "at twice the size, each block is inside the frame while it has the focus" {
  set_time_limit(120s)
  tab = open_tab("/")
  zoom_in(tab, 1)
  width = tab.bounding_box(css(".drawing")).width
  tab.focus(css(".zoomable-frame"))

  // There are 9 groups and 15 places.
  for key in List.filled(24, "tab") + List.filled(23, "shift+tab") {
    tab.press(key)
    expect is_inside(tab.bounding_box(css(".drawing :focus")), frame_of(tab))
    expect is_near(tab.bounding_box(css(".drawing")).width, width)
  }
}

import test_tabs { BrowserTab, css, open_tab, role }
import ./helpers { open_blocks, open_plan, ticks, trial, verdict }
import ./rules/examples { Example }
import ./rules/helpers as shapes { part }
import ./rules/plan

with test_tabs

test "a click that leaves an offer's uptime counts, though the entry moves the page" {
  set_time_limit(120s)
  (control, ticked, figures): (Str, List<Int>, List<Text>) = each(
    ("Tick the cheapest", [1], ["€900", "40.44 min"]),
    ("Tick offer 1, for Tallinn data center", [1, 5], ["€1,050", "38.50 min"]),
  )
  field = "Uptime in offer 1, for Tallinn data center"
  tab = open_plan(Example.benefit.plan(), width: 1400)
  tab.click("Tick offer 5, for Mobile-ID")
  tab.scroll_by(css(".buying h2"), 0.0, 5000.0)
  tab.type(field, "99.95")
  tab.click(control)
  expect ticks(tab) == ticked and trial(tab)[1..3] == figures
  tab.click("Undo")
  expect tab.value(field) == "99.94" and tab.is_disabled("Undo")
}

test "a click that leaves the promise selects the block that was pressed" {
  tab = open_plan(Example.benefit.plan(), width: 1150)
  tab.type("Monthly promise", "99.99")
  tab.click(css("#place-4"))
  expect verdict(tab)[0] == "We can't promise 99.99%" and tab.value("Part's name") == "Mobile-ID"
}

test "a click that leaves a refused entry counts, and the entry stays with its reason" {
  field = "Price of offer 1, for Tallinn data center"
  tab = open_tab("/")
  tab.type(field, "12,5")
  tab.click("Tick the cheapest")
  expect tab.value(field) == "12,5"
  expect tab.texts(role(:alert)) == ["Enter a price in whole euros, such as 900."]
  expect ticks(tab) == [1, 5] and trial(tab)[1..3] == ["€1,050", "42.82 min"]
}

fn press(tab: BrowserTab, control: Str, is_touch: Bool) {
  if is_touch { tab.tap(control) } else { tab.click(control) }
}

// What's typed here will end a warning above all the panels, in a window too tall to scroll.
fn open_about_to_move(is_touch: Bool) -> BrowserTab {
  warned = plan.read(Example.benefit.plan().write().replace("Smart-ID", "Mobile–ID"))
  tab = open_plan(warned, width: 1400, is_touch: is_touch)
  tab.resize(1400, 2600)
  tab.click(css("#place-3"))
  tab.type("Part's name", "Smart-ID")
  tab
}

test "a press on any kind of control does what it would after Enter, however far that moves it" {
  set_time_limit(120s)
  controls: List<Text> = [
    "Promise 99%",
    css("#place-8"),
    css(".tree-row[data-position='0']"),
    css(".tree-row[data-position='4'] .tree-arrow"),
    "Uptime of Tartu data center",
    "Tick offer 5, for Mobile-ID",
    css(".offered-part b", text: "X-Road gateway"),
  ]
  (control, is_touch) = (controls[each(0..controls.size)], each(false, true))
  entered = open_about_to_move(is_touch)
  was_at = entered.bounding_box(control)
  entered.press("enter")
  expect not entered.bounding_box(control).overlaps(was_at)
  press(entered, control, is_touch)
  expected = (entered.screen(), entered.name_of(css(":focus")))
  entered.close()

  tab = open_about_to_move(is_touch)
  press(tab, control, is_touch)
  expect (tab.screen(), tab.name_of(css(":focus"))) == expected
}

test "a press does nothing if the entry removes or disables its control" {
  set_time_limit(120s)
  control = each(
    "Raise Tallinn data center to 99.9437%",
    "Tick offer 1, for Tallinn data center",
    "Tick the cheapest",
  )
  is_touch = each(false, true)
  tab = open_plan(Example.benefit.plan(), width: 1400, is_touch: is_touch)
  tab.click("Tick offer 2, for Tallinn data center")
  tab.type("Uptime of Tallinn data center", "99.95")
  press(tab, control, is_touch)
  expect tab.value("Uptime of Tallinn data center") == "99.95" and ticks(tab) == [2]
  tab.click("Undo")
  expect verdict(tab)[1] == "53.39 min" and tab.is_disabled("Undo")
}

test "a press that leaves a field can still be taken back, by dragging off its control" {
  tab = open_about_to_move(false)
  tab.hover("Promise 99%")
  tab.pointer_down()
  tab.point_at("Promise 99.99%", 5.0, 5.0)
  tab.pointer_up()
  expect tab.count(css(".alert")) == 0 and tab.value("Monthly promise") == "99.9"
}

test "a press on another row's uptime reaches that field, though the entry ranks the rows anew" {
  set_time_limit(120s)
  is_touch = each(false, true)
  tab = open_plan(Example.benefit.plan(), width: 1400, is_touch: is_touch)
  tab.type("Uptime of Tallinn data center", "100")
  press(tab, "Uptime of Smart-ID", is_touch)
  expect tab.is_focused("Uptime of Smart-ID") and verdict(tab)[1] == "18.85 min"
  expect tab.texts(css(".part button")).last() == "Tallinn data center"
}

test "the click that leaves an uptime isn't lost as the rows change places" {
  tab = open_tab("/")
  tab.type("Uptime of Tallinn data center", "100")
  tab.click(css(".part button", text: "Smart-ID"))
  expect tab.value("Part's name") == "Smart-ID" and verdict(tab)[1] == "18.85 min"
  expect tab.texts(css(".part button"))[11] == "Tallinn data center"
}

test "in any order, by mouse or finger, a press on a row reaches it and the rows then catch up" {
  set_time_limit(120s)
  (heading, order): (Str?, List<Text>) = each(
    (none, ["P1", "P2", "P0"]),
    ("Uptime", ["P1", "P2", "P0"]),
    ("Saved if perfect", ["P0", "P2", "P1"]),
  )
  tab = open_blocks([part(0), part(1), part(2)], [90, 95, 99], promise: 97)
  if heading is some(label) { tab.click(role(:button, label)) }
  tab.type("Uptime of P0", "100")
  name = css(".part button", text: "P2")
  if each(true, false) { tab.click(name) } else { tab.tap(name) }
  expect tab.value("Part's name") == "P2" and tab.texts(css(".part button")) == order
}

test "while a press holds the rows in place, their figures are already the new ones" {
  tab = open_blocks([part(0), part(1)], [90, 99])
  tab.type("Uptime of P0", "100")
  tab.hover(css(".part button", text: "P1"))
  tab.pointer_down()
  expect tab.texts(css(".rank, .part button, .amount"))
    == ["2", "P0", "0 min", "1", "P1", "432.00 min"]

  // A press that's dragged away lets them go too.
  tab.point_at(css("h1"), 5.0, 5.0)
  tab.pointer_up()
  expect tab.texts(css(".part button")) == ["P1", "P0"]
}

import test_tabs { BoundingBox, BrowserTab, css, open_blank_tab }
import ./rules/blocks { Block }
import ./rules/edits { Edit }
import ./rules/helpers as shapes
import ./rules/percent { Percent }
import ./rules/plan as plans { Plan }

pub fn enter(tab: BrowserTab, field: Str, text: Str) {
  tab.type(field, text)
  tab.press_in(field, "enter")
}

pub fn verdict(tab: BrowserTab) -> List<Text> { tab.texts(css(".answer h2, .figures dd")) }

// The sentence about the cheapest set, which the line under the headline has to repeat, and the
// set's offers.
pub fn answer(tab: BrowserTab) -> List<Text> {
  expect tab.texts(css(".best-buy span")) == tab.texts(css(".cheapest p"))
  tab.texts(css(".cheapest p, .cheapest li"))
}

pub fn savings(tab: BrowserTab) -> Text { tab.texts(css(".saves")).join(" | ") }

pub fn ticks(tab: BrowserTab) -> List<Int> {
  List
    .filled_by(tab.count(css(".tick")), at => at + 1)
    .filter(number => tab.is_checked(css(".offers tbody tr:nth-child({number}) .tick input")))
}

pub fn tick_offers(tab: BrowserTab, numbers: [Int]) {
  for number in numbers {
    tab.click(css(".offers tbody tr:nth-child({number}) .tick input"))
  }
}

pub fn trial(tab: BrowserTab) -> List<Text> { tab.texts(css(".trial p, .trial dd")) }

pub fn add_part(tab: BrowserTab, button: Str, name: Str, uptime: Str? = none) {
  tab.type("Part to add", name)
  if uptime is some(typed) { tab.type("Its uptime", typed) }
  tab.click(button)
}

pub fn add_offer(tab: BrowserTab, part: Str, uptime: Str, price: Str) {
  tab.type("New offer's part", part)
  tab.type("New offer's uptime", uptime)
  enter(tab, "New offer's price", price)
}

pub fn start_from(tab: BrowserTab, title: Str) {
  tab.click("Start from")
  tab.click(title)
}

pub fn open_text(tab: BrowserTab, text: Str) {
  tab.add_file("plan.json", "application/json", text.bytes)
  tab.type(css(".toolbar input[type=file]"), "plan.json")
}

// Adds a file to the group that's selected.
pub fn add_text(tab: BrowserTab, text: Str) {
  tab.add_file("theirs.json", "application/json", text.bytes)
  tab.type(css(".inspector input[type=file]"), "theirs.json")
}

// People have plans saved under this key, so the tests don't take it from the code.
pub const plan_key = "uptime-plan"

pub fn saved_text(tab: BrowserTab) -> Text? { tab.stored(:unsent, plan_key) }

pub fn saved_plan(tab: BrowserTab) -> Plan { plans.read(saved_text(tab) else "") }

// Saves a plan's text as another tab would.
pub fn save_elsewhere(tab: BrowserTab, text: Str) { tab.store(:unsent, plan_key, text) }

// The same, but this tab hasn't heard of it yet.
pub fn save_unheard(tab: BrowserTab, text: Str) {
  tab.store(:unsent, plan_key, text, is_heard: false)
}

pub fn edit_elsewhere(tab: BrowserTab, made: Edit) {
  save_elsewhere(tab, edits.apply(saved_plan(tab), made).write())
}

// With a `width`, the window is 900 pixels high.
pub fn open_plan(plan: Plan, width: Int? = none, is_touch: Bool = false) -> BrowserTab {
  tab = open_blank_tab()
  if is_touch { tab.add_touch_screen() }
  if width is some(pixels) { tab.resize(pixels, 900) }
  tab.visit("/")
  save_elsewhere(tab, plan.write())
  tab
}

// Opens a plan that needs all of `members`, whose parts are named "P0", "P1" and so on.
pub fn open_blocks(members: [Block], uptimes: [Percent], promise: Percent = 99.9) -> BrowserTab {
  open_plan(shapes.plan_of(members, uptimes, promise: promise))
}

// The browser rounds its measurements, so this allows half a pixel.
pub fn is_inside(inner: BoundingBox, outer: BoundingBox) -> Bool {
  inner.x >= outer.x - 0.5
    and inner.y >= outer.y - 0.5
    and inner.x + inner.width <= outer.x + outer.width + 0.5
    and inner.y + inner.height <= outer.y + outer.height + 0.5
}

import test_tabs { BrowserTab, css, open_tab }
import ./rules/plan { Plan }

pub fn enter(tab: BrowserTab, field: Str, text: Str) {
  tab.type(field, text)
  tab.press_in(field, "enter")
}

pub fn verdict(tab: BrowserTab) -> List<Text> { tab.texts(css(".answer h2, .figures dd")) }

pub fn add_part(tab: BrowserTab, button: Str, name: Str, uptime: Str? = none) {
  tab.type("Part to add", name)
  if uptime is some(typed) { tab.type("Its uptime", typed) }
  tab.click(button)
}

pub fn open_plan(plan: Plan) -> BrowserTab {
  tab = open_tab("/")
  tab.store(:local, "uptime-plan", plan.write())
  tab
}

import test_tabs { BrowserTab, css }

pub fn enter(tab: BrowserTab, field: Str, text: Str) {
  tab.type(field, text)
  tab.press_in(field, "enter")
}

pub fn verdict(tab: BrowserTab) -> List<Text> { tab.texts(css(".answer h2, .figures dd")) }

pub fn add_part(tab: BrowserTab, button: Str, name: Str, uptime: Str? = none) {
  tab.type("Part to add", name)
  if uptime is some(typed) { tab.type("Its uptime", typed) }
  tab.click(button)
}

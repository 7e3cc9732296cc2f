import test_tabs { BrowserTab, css }

pub fn enter(tab: BrowserTab, field: Str, text: Str) {
  tab.type(field, text)
  tab.press_in(field, "enter")
}

pub fn verdict(tab: BrowserTab) -> List<Text> { tab.texts(css(".answer h2, .figures dd")) }

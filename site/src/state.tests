import test_tabs { open_tab }

with test_tabs

test "a change can be undone and redone, by the buttons or the keys" {
  tab = open_tab("/")
  tab.click("Promise 99.9%")
  expect tab.is_disabled("Undo")
  tab.click("Promise 99%")
  tab.click("Promise 99.5%")
  tab.click("Undo")
  expect tab.value("Monthly promise") == "99"
  tab.press("ctrl+z")
  expect tab.value("Monthly promise") == "99.9" and tab.is_disabled("Undo")
  tab.press("ctrl+shift+z")
  tab.click("Redo")
  expect tab.value("Monthly promise") == "99.5" and tab.is_disabled("Redo")
}

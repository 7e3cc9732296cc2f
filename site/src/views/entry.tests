import test_tabs { css, open_tab }

with test_tabs

test "a reload asks first while something is still being typed" {
  tab = open_tab("/")
  tab.type("Group's name", "Pension application")
  tab.reload()
  expect tab.browser_messages() == ["Leave site?"]
}

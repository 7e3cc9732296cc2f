import test_tabs { css, open_tab }
import ../helpers { enter }

with test_tabs

test "a reload asks first while something is still being typed" {
  tab = open_tab("/")
  tab.type("Group's name", "Pension application")
  tab.reload()
  expect tab.browser_messages() == ["Leave site?"]
}

test "in any field, a reload asks just while what's typed isn't in the plan" {
  set_time_limit(120s)
  field =
    each("Monthly promise", "Uptime of Smart-ID", "Part's name", "Part's uptime", "Part to add")
  tab = open_tab("/")
  tab.click(css("#place-1"))
  enter(tab, field, "97")
  tab.reload()
  expect tab.browser_messages().is_empty()

  tab.click(css("#place-1"))
  tab.type(field, "98")
  tab.reload()
  expect tab.browser_messages() == ["Leave site?"]
}

test "an uptime that's refused doesn't vanish without a word when another block is selected" {
  tab = open_tab("/")
  tab.click(css("#place-1"))
  tab.type("Part's uptime", "99.99999")
  tab.click(css("#place-3"))
  expect tab.has_text(css(".toasts"), "“99.99999” wasn't used. Use at most four decimals.")
}

test "whatever takes a field away, a refused entry is quoted, and no other is" {
  set_time_limit(120s)
  (field, next): (Str, Text) = each(
    ("Part's name", css("#place-3")),
    ("Part's uptime", css("[role=treeitem]", text: "Sign-in One of 2")),
    ("Uptime of X-Road gateway", "Remove from here"),
  )
  is_refused = each(true, false)
  tab = open_tab("/")
  tab.click(css("#place-1"))

  // That's neither a percentage nor a name that's free.
  enter(tab, field, "Mobile-ID")
  if not is_refused { tab.type(field, "97") }
  tab.click(next)
  expect tab.has_text(css(".toasts"), "“Mobile-ID” wasn't used.") == is_refused
  expect tab.has_text(css(".toasts"), "wasn't used") == is_refused
}

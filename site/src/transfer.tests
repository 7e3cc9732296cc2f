import test_tabs { css, open_tab }
import ./helpers { enter, open_text, start_from, verdict }

with test_tabs

test "an example opens at once over another, but asks before it replaces work" {
  tab = open_tab("/")
  start_from(tab, "A backup in the same building")
  expect verdict(tab)[1] == "47.52 min"

  tab.click("Promise 99%")
  start_from(tab, "An empty plan")
  expect tab.is_visible("Replace “Land Register lookup”?")
  tab.click("Cancel")
  expect verdict(tab)[0] == "We can promise 99%"

  start_from(tab, "An empty plan")
  tab.click("Replace")
  expect verdict(tab) == ["The plan isn't finished"]
  tab.click("Undo")
  expect verdict(tab)[0] == "We can promise 99%"
}

test "a downloaded plan opens in another browser" {
  (tab, other) = (open_tab("/"), open_tab("/", browser: "other"))
  enter(tab, "Uptime of Tallinn data center", "100")
  tab.click("Download")
  open_text(other, tab.downloads()[0].text())
  expect verdict(other)[1] == "18.85 min"
}

test "a link carries the plan, and a reload doesn't bring it back over later work" {
  tab = open_tab("/")
  enter(tab, "Group's name", "Vanemahüvitis #1 & more")
  tab.click("Copy link")
  fragment = (tab.copied() else "").cut('#').1 else ""
  other = open_tab("/#{fragment}", browser: "other")
  expect other.value("Group's name") == "Vanemahüvitis #1 & more" and other.address() == "/"

  other.click("Promise 99%")
  other.reload()
  expect other.value("Monthly promise") == "99" and other.count(css("dialog")) == 0
  other.visit("/#{fragment}")
  expect other.count(css("dialog")) == 1 and verdict(other)[0] == "We can promise 99%"
}

test "a damaged file or link is refused, and changes nothing" {
  tab = open_tab("/#plan=eyJwcm9taXNlIjo5OS45LCJwYX")
  expect tab.has_text(css(".toasts"), "The link couldn't be opened.")
  open_text(tab, "name,uptime")
  expect tab.has_text(css(".toasts"), "The file couldn't be opened.")
  expect verdict(tab)[1] == "53.39 min" and tab.is_disabled("Undo")
}

// A test can't serve the page from a folder, so its file name and query stand in for one.
test "opening a link leaves the page at its own address" {
  link = "#plan={codec.base64_url(Example.false_backup.plan().write())}"
  tab = open_tab("/index.html?from=mail{link}")
  expect verdict(tab)[1] == "47.52 min" and tab.address() == "/index.html?from=mail"
  tab.click("Copy link")
  expect (tab.copied() else "").ends_with("/index.html?from=mail{link}")
}

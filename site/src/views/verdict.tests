import test_tabs { BrowserTab, css }
import ../helpers { open_blocks }
import ../rules/helpers as shapes { group, part }

with test_tabs

fn figures(tab: BrowserTab) -> Text { tab.texts(css(".figures dt, .figures dd")).join(" | ") }

fn budget(tab: BrowserTab) -> List<Text> {
  [".within", ".over", ".limit"].map(bar => tab.attribute(css(".budget {bar}"), "style") else "")
    + tab.texts(css(".budget span"))
}

// Whether it has the warning's color, and its sign. Only that icon has an exclamation mark's dot.
fn warns(tab: BrowserTab) -> (Bool, Bool) {
  (tab.count(css(".answer.broken")) == 1, tab.count(css(".answer h2 path[d$='h.01']")) == 1)
}

test "a broken promise and a kept one each have their own labels, look and bar" {
  // A part that's up 99.8% of the time is down for 86.4 minutes.
  tab = open_blocks([part(0)], [99.8], promise: 99.95)
  expect figures(tab)
    == "Expected downtime | 86.40 min | Over the promise by | 64.80 min | The most we can promise | 99.8%"
  expect budget(tab) == ["width: 25%;", "width: 75%;", "left: 25%;", "21.60 min allowed"]
  expect warns(tab) == (true, true) and tab.is_visible("Allows 21.60 min in 30 days")

  tab.click("Promise 99.5%")
  expect figures(tab)
    == "Expected downtime | 86.40 min | To spare | 129.60 min | The most we can promise | 99.8%"
  expect budget(tab) == ["width: 40%;", "width: 0%;", "left: 100%;", "216.00 min allowed"]
  expect warns(tab) == (false, false) and tab.is_visible("Allows 216.00 min in 30 days")
  expect tab.texts(css(".usual [aria-pressed=true]")) == ["99.5"]
}

test "a perfect service keeps a promise of 100%, with nothing to spare" {
  tab = open_blocks([part(0)], [100], promise: 100)
  expect figures(tab)
    == "Expected downtime | 0 min | To spare | 0 min | The most we can promise | 100%"
  expect budget(tab) == ["width: 0%;", "width: 0%;", "left: 0%;", "0 min allowed"]
  expect tab.attribute(css(".track span"), "style") == "width: 0%;"
}

test "a downtime too small to show still breaks a promise of 100%, and isn't shown as none" {
  tab = open_blocks([group(:one, [part(0), part(1)])], [99.9999, 99.9999], promise: 100)
  expect figures(tab)
    == "Expected downtime | <0.01 min | Over the promise by | <0.01 min | The most we can promise | 99.9999%"
  expect tab.texts(css(".insights li"))
    == ["Improving P0 would save the most, up to <0.01 min. At 100% it would meet the promise."]
}

test "an unfinished group with no name is still pointed out" {
  tab = open_blocks([part(0), group(:at_least(3), [part(1)])], [99, 99])
  expect tab.texts(css(".answer p"))
    == ["A group needs 3 members to work, but has only 1. Add another, or ask for fewer."]
  expect tab.texts(css(".frame.unfinished")) == ["At least 3 of 1"]
  tab.click(css(".frame.unfinished small"))
  expect tab.value("Number that must work") == "3"
}

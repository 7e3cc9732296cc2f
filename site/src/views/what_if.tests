import test_tabs { BrowserTab, css, open_tab }

with test_tabs

fn numbers(tab: BrowserTab, selector: Str, names: [Str]) -> List<F64?> {
  names.map(name => tab.attribute(css(".what-if {selector}"), name)?.to_float())
}

test "the line passes through today's downtime, and crosses the promise at the needed uptime" {
  tab = open_tab("/")
  tab.click(css(".part button", text: "Tallinn data center"))
  expect tab.texts(css(".lowest")) == ["99.9%"]

  // The line falls from 62.03 minutes to 18.85. The plot is 264 by 100, and its top is 74.44
  // minutes.
  expect numbers(tab, ".downtime", ["y1", "y2"]) == [24.7, 82.7]
  expect numbers(tab, ".now", ["cx", "cy"]) == [60.8, 36.3]
  expect numbers(tab, ".crossing", ["cx", "cy"]) == [123.4, 50.0]
  expect tab.texts(css("figcaption")) == ["It needs 99.9437% to meet the promise."]
}

test "the caption says what the part can and can't do for the promise" {
  tab = open_tab("/")
  tab.click(css(".part button", text: "X-Road gateway"))
  expect tab.texts(css("figcaption"))
    == ["Even a perfect part can't meet the promise. 44.76 min would be left."]
  expect tab.count(css(".crossing")) == 0
  tab.click("Promise 99.5%")
  expect tab.texts(css("figcaption"))
    == ["The promise holds as long as it stays at 99.6033% or more."]
  tab.click(css(".part button", text: "Population backup"))
  expect tab.texts(css("figcaption")) == ["The promise holds even if this part never works."]
}

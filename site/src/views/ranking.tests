import test_tabs { css, open_tab, role }
import ../helpers { enter, open_blocks, verdict }
import ../rules/helpers as shapes { group, part }

with test_tabs

test "the parts are ranked by what they'd save, and equal savings share a rank" {
  tab = open_tab("/")
  expect tab.texts(css(".part button")) == [
    "Tallinn data center", "X-Road gateway", "Unemployment Fund", "Health Insurance Fund",
    "Tax and Customs Board", "Smart-ID", "Mobile-ID", "Business main", "Business backup",
    "Population main", "Population backup", "Tartu data center",
  ]
  expect tab.texts(css(".rank")).join(" ") == "1 2 3 4 5 6 6 8 8 10 11 12"
  expect tab.texts(css(".amount")).join(" ").replace(" min", "")
    == "34.54 8.63 3.43 3.22 2.18 2.16 2.16 1.73 1.73 1.55 1.29 0.94"
  expect tab.texts(css(".reach")).join(" ")
    == "99.96% 99.90% 0.79% 1.49% 1.68% 1.00% 0.50% 1.00% 0.40% 1.20% 0.30% 1.08%"
  expect tab.texts(css(".part:has(.danger) button")) == ["Tallinn data center", "X-Road gateway"]
}

test "each part says what it would need, or that no uptime would do" {
  tab = open_tab("/")
  expect tab.texts(css(".needed"))
    == ["Try 99.9437%"] + List<Text>.filled(11, "Even 100% isn't enough")
  tab.click("Promise 99.5%")
  expect tab.texts(css(".needed")) == [
    "99.5435%", "99.6033%", "51.6247%", "74.2134%", "77.3422%", "61.8149%", "23.6298%", "61.9146%",
    "4.7863%", "68.2019%", "Any will do", "65.0268%",
  ]
}

test "the needed uptime keeps the promise, and a step less doesn't" {
  tab = open_tab("/")
  tab.click("Raise Tallinn data center to 99.9437%")
  expect verdict(tab)[0] == "We can promise 99.9%"
  expect tab.count(css(".tile small", text: "99.9437%")) == 3
  expect tab.texts(css(".needed"))[0] == "99.9437%"
  tab.click(css(".part button", text: "Tallinn data center"))
  expect tab.texts(css("figcaption"))
    == ["The promise holds as long as it stays at 99.9437% or more."]
  enter(tab, "Uptime of Tallinn data center", "99.9436")
  expect verdict(tab)[0] == "We can't promise 99.9%"
}

test "an uptime takes effect when its field is left, and the field follows its part" {
  tab = open_tab("/")
  tab.type("Uptime of Tallinn data center", "100")
  expect verdict(tab)[1] == "53.39 min"
  tab.focus("Monthly promise")
  expect verdict(tab)[1] == "18.85 min"
  expect tab.texts(css(".part button"))[11] == "Tallinn data center"
  expect tab.value("Uptime of X-Road gateway") == "99.98"
}

test "the table can be sorted by reach" {
  tab = open_tab("/")
  tab.click(role(:button, "Reach"))
  expect tab.texts(css(".part button"))[..2] == ["Population backup", "Business backup"]
}

test "each figure is under its own heading, in its own part's row" {
  // P0 is needed, twice over, and so is one of P1 and P2. That's 0.99 × (1 − 0.1 × 0.2), or 97.02%.
  tab = open_blocks([part(0), group(:one, [part(1), part(2)]), part(0)], [99, 90, 80], promise: 97)
  expect tab.texts(css(".ranking th"))
    == ["Part", "Uptime", "Reach", "Saved if perfect", "Uptime needed"]
  expect tab.texts(css(".ranking td")) == [
    "1 P1", "%", "19.80%", "855.36 min", "89.899%",
    "1 P2", "%", "9.90%", "855.36 min", "79.798%",
    "3 P0 ×2 Single point of failure", "%", "98.00%", "423.36 min", "98.9796%",
  ]
  expect [1, 2, 3].map(row => tab.attribute(css("tbody tr:nth-child({row}) .track span"), "style"))
    == ["width: 100%;", "width: 100%;", "width: 49.5%;"]
  expect tab.has_text(css(".ranking"), "is the least that keeps 97% if no other part changes.")
  expect tab.name_of(css(".part .shared-mark")) == "shared by 2 places"

  tab.click(css(".part button", text: "P2"))
  expect tab.texts(css(".part button[aria-current=true]")) == ["P2"]
}

test "a tiny reach or needed uptime isn't shown as none at all" {
  // P0 and P1 stand in for each other, and P2 only matters where P0 has the service up anyway.
  either = group(:one, [part(0), part(1), group(:all, [part(0), part(2)])])
  tab = open_blocks([either], [99.999, 50, 50], promise: 50.25)
  expect tab.texts(css(".part button")) == ["P0", "P1", "P2"]
  expect tab.texts(css(".reach")) == ["50.00%", "<0.01%", "0.00%"]
  expect tab.texts(css(".needed")) == ["0.5%", "Any will do", "Any will do"]
}

test "savings and uptimes are sorted as numbers, and keep their rows" {
  tab = open_blocks([part(0), part(1), part(2)], [99, 9, 100])
  tab.click(role(:button, "Saved if perfect"))
  expect tab.texts(css(".part button, .amount"))
    == ["P2", "0 min", "P0", "38.88 min", "P1", "38,918.88 min"]
  tab.click(role(:button, "Uptime"))
  expect tab.texts(css(".part button")) == ["P1", "P0", "P2"]
  enter(tab, "Uptime of P0", "8")
  expect tab.texts(css(".tile small")) == ["8%", "9%", "100%"]
}

test "on a phone a part's name and uptime share a line, and its figures share the next" {
  tab = open_tab("/")
  tab.resize(390, 800)
  expect tab.texts(css(".ranking tbody tr:nth-child(3) td"))
    == ["3 Unemployment Fund", "%", "0.79%", "3.43 min", "Even 100% isn't enough"]
  cells = tab.bounding_boxes(css(".ranking tbody tr:nth-child(3) td"))
  expect cells[1].y < cells[0].y + cells[0].height and cells[2..].all(it => it.y == cells[2].y)
  expect tab.bounding_boxes(css(".ranking tbody tr")).all(row => row.height < 120.0)
}

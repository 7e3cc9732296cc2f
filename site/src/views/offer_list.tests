import test_tabs { BrowserTab, css, open_tab, role }
import ../helpers { add_offer, add_part, enter, open_text, save_elsewhere, verdict }
import ../rules/examples { Example }

with test_tabs

fn listed(tab: BrowserTab) -> List<Text> {
  names = tab.texts(css(".offered-part b"))
  List.filled_by(names.size, at => {
    label = "offer {at + 1}, for {names[at]}"
    "{names[at]} {tab.value("Uptime in {label}")} {tab.value("Price of {label}")}"
  })
}

const six: List<Text> = [
  "Tallinn data center 99.94 900",
  "Tallinn data center 99.99 4000",
  "X-Road gateway 99.99 700",
  "Unemployment Fund 99.9 300",
  "Mobile-ID 99.9 150",
  "Business backup 99.9 250",
]

test "offers are added, changed and removed, each as a step to undo that changes no figure" {
  tab = open_tab("/")
  expect listed(tab) == six
  add_offer(tab, "smart-id", "99,9", "1,200")
  expect listed(tab) == six + ["Smart-ID 99.9 1200"] and tab.value("New offer's price") == ""
  enter(tab, "Uptime in offer 7, for Smart-ID", "100")
  enter(tab, "Price of offer 7, for Smart-ID", "5")
  tab.click("Remove offer 1, for Tallinn data center")
  expect listed(tab) == six[1..] + ["Smart-ID 100 5"]
  expect verdict(tab) == ["We can't promise 99.9%", "53.39 min", "10.19 min", "99.8764%"]
  for last in ["Smart-ID 100 5", "Smart-ID 100 1200", "Smart-ID 99.9 1200"] {
    tab.click("Undo")
    expect listed(tab) == six + [last]
  }

  tab.click("Undo")
  expect listed(tab) == six and tab.is_disabled("Undo")
}

test "an offer that's out of bounds is refused with a reason, and so is a thirteenth" {
  set_time_limit(120s)
  tab = open_tab("/")
  for (part, uptime, cost, reason) in [
    ("Smart-ID", "99.5", "100", "An offer's uptime must be above the part's own."),
    ("Smart-ID", "101", "100", "It can't be more than 100%."),
    ("Smart-ID", "99.9", "-1", "A price can be from €0 to €1,000,000."),
    ("Smart-ID", "99.9", "12.5", "Enter a price in whole euros, such as 900."),
    ("Smart-ID", "99.9", "1000001", "A price can be from €0 to €1,000,000."),
    ("Smart-ID", "99.9", "", "Enter a price in whole euros, such as 900."),
    ("Smart", "99.9", "100", "Pick one of the plan's parts."),
  ] {
    add_offer(tab, part, uptime, cost)
    expect tab.texts(role(:alert)) == [reason] and tab.is_disabled("Undo")
  }

  for cost in ["0", "1000000", "1", "2", "3", "4"] { add_offer(tab, "Smart-ID", "99.9", cost) }
  expect listed(tab)[6..8] == ["Smart-ID 99.9 0", "Smart-ID 99.9 1000000"]
  add_offer(tab, "Smart-ID", "99.9", "5")
  expect tab.texts(role(:alert)) == ["A plan can have up to 12 offers."] and listed(tab).size == 12
}

test "a change to an offer is held to the same bounds" {
  tab = open_tab("/")
  enter(tab, "Uptime in offer 5, for Mobile-ID", "99")
  enter(tab, "Price of offer 5, for Mobile-ID", "12,5")
  expect tab.texts(role(:alert)) == [
    "An offer's uptime must be above the part's own.",
    "Enter a price in whole euros, such as 900.",
  ]
  expect tab.is_disabled("Undo")
}

test "an offer follows its part through a rename, and goes when that's swapped out" {
  tab = open_tab("/")
  tab.click(css(".part button", text: "Mobile-ID"))
  enter(tab, "Part's name", "Mobiil-ID")
  renamed = six[..4] + ["Mobiil-ID 99.9 150"] + six[5..]
  expect listed(tab) == renamed

  tab.click(css("#place-1"))
  tab.click("Swap")
  add_part(tab, "Swap it in", "New gateway", uptime: "99.98")
  expect listed(tab) == renamed[..2] + renamed[3..]
  tab.click("Undo")
  expect listed(tab) == renamed
}

test "offers outlast a reload, and travel in a file and in a link" {
  tab = open_tab("/")
  enter(tab, "Price of offer 6, for Business backup", "251")
  changed = six[..5] + ["Business backup 99.9 251"]
  tab.reload()
  expect listed(tab) == changed

  tab.click("Download")
  other = open_tab("/", browser: "file")
  open_text(other, tab.downloads()[0].text())
  expect listed(other) == changed

  tab.click("Copy link")
  fragment = (tab.copied() else "").cut('#').1 else ""
  expect listed(open_tab("/#{fragment}", browser: "link")) == changed
}

test "a plan that was saved before there were offers opens with its figures, and none" {
  tab = open_tab("/")
  earlier = Example.benefit.plan().write().cut_text(`,"offers":`).0
  save_elsewhere(tab, earlier + "}")
  tab.reload()
  expect verdict(tab)[1] == "53.39 min" and listed(tab).is_empty() and tab.count(role(:alert)) == 0
  expect tab.is_visible("What should we buy?")
}

test "a reload asks first while an offer is half entered" {
  tab = open_tab("/")
  tab.type("New offer's price", "900")
  tab.reload()
  expect tab.browser_messages() == ["Leave site?"]
}

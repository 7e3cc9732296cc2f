import test_tabs { BoundingBox, BrowserTab, css, open_tab, wait }
import ./helpers {
  add_text, answer, enter, is_inside, open_plan, open_text, save_unheard, saved_plan, saved_text,
  savings, start_from, ticks, trial, verdict,
}
import ./rules/helpers as shapes { group, part, plan_of, team, with_offers }
import ./rules/percent { Percent }

with test_tabs

test "an example opens at once over another, but asks before it replaces work" {
  tab = open_tab("/")
  start_from(tab, "A backup in the same building")
  expect verdict(tab)[1] == "47.52 min"

  tab.click("Promise 99%")
  start_from(tab, "An empty plan")
  expect tab.is_visible("Replace “Land Register lookup”?")
  tab.click("Cancel")
  expect verdict(tab)[0] == "We can promise 99%"

  start_from(tab, "An empty plan")
  tab.click("Replace")
  expect verdict(tab) == ["The plan isn't finished"]
  tab.click("Undo")
  expect verdict(tab)[0] == "We can promise 99%"
}

test "a downloaded plan opens in another browser" {
  (tab, other) = (open_tab("/"), open_tab("/", browser: "other"))
  enter(tab, "Uptime of Tallinn data center", "100")
  tab.click("Download")
  open_text(other, tab.downloads()[0].text())
  expect verdict(other)[1] == "18.85 min"
}

test "a link carries the plan, and a reload doesn't bring it back over later work" {
  tab = open_tab("/")
  enter(tab, "Group's name", "Vanemahüvitis #1 & more")
  tab.click("Copy link")
  fragment = (tab.copied() else "").cut('#').1 else ""
  other = open_tab("/#{fragment}", browser: "other")
  expect other.value("Group's name") == "Vanemahüvitis #1 & more" and other.address() == "/"

  other.click("Promise 99%")
  other.reload()
  expect other.value("Monthly promise") == "99" and other.count(css("dialog")) == 0
  other.visit("/#{fragment}")
  expect other.count(css("dialog")) == 1 and verdict(other)[0] == "We can promise 99%"
}

test "a damaged file or link is refused, and changes nothing" {
  tab = open_tab("/#plan=eyJwcm9taXNlIjo5OS45LCJwYX")
  expect tab.has_text(css(".toasts"), "The link couldn't be opened.")
  open_text(tab, "name,uptime")
  expect tab.has_text(css(".toasts"), "The file couldn't be opened.")
  expect verdict(tab)[1] == "53.39 min" and tab.is_disabled("Undo")
}

// A test can't serve the page from a folder, so its file name and query stand in for one.
test "opening a link leaves the page at its own address" {
  link = "#plan={codec.base64_url(Example.false_backup.plan().write())}"
  tab = open_tab("/index.html?from=mail{link}")
  expect verdict(tab)[1] == "47.52 min" and tab.address() == "/index.html?from=mail"
  tab.click("Copy link")
  expect (tab.copied() else "").ends_with("/index.html?from=mail{link}")
}

fn payments(offer_count: Size = 1) -> Text {
  bare =
    team([("Bank link", 99.5), ("Card gateway", 99)], name: "Payments", rule: :one, promise: 99.99)
  with_offers(bare, List.filled(offer_count, (1, Percent(99.9), 80))).write()
}

fn id_card() -> Text {
  parts: List<(Text, Percent)> = [("Card software", 99.9), ("Certificate check", 99.8)]
  team(parts, name: "ID card", promise: 99).write()
}

fn part_count(tab: BrowserTab) -> Int { tab.count(css(".ranking tbody tr")) }

fn offered(tab: BrowserTab) -> List<Text> { tab.texts(css(".offered-part b")) }

fn is_selected(tab: BrowserTab, label: Str) -> Bool {
  tab.attribute(label, "aria-current") == "true"
}

fn expect_refused(tab: BrowserTab, reason: Str) {
  expect tab.has_text(css(".toasts"), "The file couldn't be added. {reason}")
  expect verdict(tab)[1] == "53.39 min" and offered(tab).size == 6 and tab.is_disabled("Undo")
}

test "an added file's service is the last member, and is selected, and its offers count" {
  set_time_limit(120s)
  tab = open_tab("/")
  tab.focus("Add from a file")
  add_text(tab, payments())
  expect tab.is_focused(css(".inspector")) and not tab.has_text(css(".toasts"), "Already in")
  expect is_selected(tab, "Payments: One of 2") and tab.value("Group's name") == "Payments"
  expect tab.texts(css(".frame[aria-current=true] small")) == ["One of 2 · 99.995%"]
  expect verdict(tab)[..2] == ["We can't promise 99.9%", "55.55 min"] and part_count(tab) == 14
  expect offered(tab)[6..] == ["Card gateway"] and savings(tab).ends_with("| 1.94 min")
  expect answer(tab) == [
    "The cheapest way to keep 99.9% costs €1,130 a month, and leaves 43.03 min of downtime.",
    "Tallinn data center at 99.94%, for €900",
    "Mobile-ID at 99.9%, for €150",
    "Card gateway at 99.9%, for €80",
  ]

  saved = saved_plan(tab)
  expect saved.service.members[5..].map(member => saved.name_of(member)) == ["Payments"]
}

test "adding a file asks nothing, keeps the ticks, and is one saved step" {
  set_time_limit(120s)
  tab = open_tab("/")
  tab.click("Tick the cheapest")
  add_text(tab, payments())
  expect ticks(tab) == [1, 5]
  expect trial(tab) == ["This set wouldn't keep 99.9%.", "€1,050", "44.97 min", "55.55 min"]
  tab.click("Undo")
  expect verdict(tab)[1] == "53.39 min" and part_count(tab) == 12 and offered(tab).size == 6
  expect ticks(tab) == [1, 5] and tab.is_disabled("Undo")
  tab.click("Redo")
  expect verdict(tab)[1] == "55.55 min" and ticks(tab) == [1, 5]
  tab.reload()
  expect verdict(tab)[1] == "55.55 min"
}

test "a file is added to the selected group, and its promise is ignored" {
  set_time_limit(120s)
  tab = open_tab("/")
  tab.press_in("Sign-in: One of 2", "enter")
  add_text(tab, id_card())
  expect tab.is_visible("Sign-in: One of 3") and is_selected(tab, "ID card: All of 2")
  expect verdict(tab)[..2] == ["We can't promise 99.9%", "51.24 min"]
  expect answer(tab) == [
    "The cheapest way to keep 99.9% costs €900 a month, and leaves 42.61 min of downtime.",
    "Tallinn data center at 99.94%, for €900",
  ]
}

test "the group keeps its rule, and what was added can be removed with its offers" {
  set_time_limit(120s)
  tab = open_tab("/")
  tab.press_in("Income checks: At least 2 of 3", "enter")
  add_text(tab, payments())
  expect tab.is_visible("Income checks: At least 2 of 4") and verdict(tab)[1] == "48.64 min"
  expect answer(tab) == [
    "The cheapest way to keep 99.9% costs €850 a month, and leaves 42.38 min of downtime.",
    "X-Road gateway at 99.99%, for €700",
    "Mobile-ID at 99.9%, for €150",
  ]
  tab.click("Remove from here")
  expect verdict(tab)[1] == "53.39 min" and offered(tab).size == 6
}

test "a plan is built from files alone" {
  set_time_limit(120s)
  tab = open_tab("/")
  start_from(tab, "An empty plan")
  add_text(tab, payments())
  expect verdict(tab)[..2] == ["We can promise 99.9%", "2.16 min"]
  tab.click("in My service")
  add_text(tab, id_card())
  expect verdict(tab)[..2] == ["We can't promise 99.9%", "131.67 min"]
  expect answer(tab) == [
    "No set of these offers keeps 99.9%. At best they leave 129.73 min of downtime, and we could promise 99.6997%.",
  ]
}

test "an unfinished plan can be added, and then completed" {
  set_time_limit(120s)
  (tab, other) = (open_tab("/"), open_tab("/", browser: "other"))
  start_from(other, "An empty plan")
  other.click("Download")
  add_text(tab, other.downloads()[0].text())
  expect is_selected(tab, "My service: All of 0") and verdict(tab) == ["The plan isn't finished"]
  add_text(tab, payments())
  expect tab.is_visible("My service: All of 1") and verdict(tab)[1] == "55.55 min"
}

test "a file that can't be opened can't be added, for the same reason" {
  set_time_limit(120s)
  (text, reason): (Text, Text) = each(
    ("hello", "That isn't a plan that this page can read."),
    (payments() + " ".repeat(500_000), "That isn't a plan that this page can read."),
    (payments().replace("Bank link", "CARD GATEWAY"), "Another part has that name."),
  )
  tab = open_tab("/")
  add_text(tab, text)
  expect_refused(tab, reason)
  open_text(tab, text)
  expect tab.has_text(css(".toasts"), "The file couldn't be opened. {reason}")
}

fn line_of(count: Size) -> Text {
  team(List.filled_by(count, at => ("Q{at + 1}", Percent(99.99)))).write()
}

test "a file is added up to the limit on parts" {
  set_time_limit(120s)
  tab = open_tab("/")
  add_text(tab, line_of(49))
  expect_refused(tab, "A plan can have up to 60 parts.")
  add_text(tab, line_of(48))
  expect part_count(tab) == 60
}

test "a file is added up to the limit on offers" {
  set_time_limit(120s)
  tab = open_tab("/")
  add_text(tab, payments(offer_count: 7))
  expect_refused(tab, "A plan can have up to 12 offers.")
  add_text(tab, payments(offer_count: 6))
  expect offered(tab).size == 12
}

test "a file is added up to the limit on depth" {
  set_time_limit(120s)
  var nest = part(0)
  for _ in 0..6 { nest = group(:all, [nest]) }
  seven_deep = plan_of([nest], [100]).write()
  tab = open_tab("/")
  tab.press_in("Sign-in: One of 2", "enter")
  add_text(tab, seven_deep)
  expect_refused(tab, "Groups can be nested up to 8 deep.")
  tab.click("in Parental benefit application")
  add_text(tab, seven_deep)
  expect part_count(tab) == 13
}

test "a file isn't added over work that this tab hasn't heard of yet" {
  tab = open_tab("/")
  newer = Example.false_backup.plan().write()
  save_unheard(tab, newer)
  add_text(tab, payments())
  expect tab.has_text(css(".toasts"), "The plan was changed in another tab")
  expect saved_text(tab) == newer
}

test "a part that both plans have is counted once, at my uptime, and the page says so" {
  set_time_limit(120s)
  theirs = team([("X-Road gateway", 99.98), ("tallinn  DATA center", 99.5)])
  tab = open_tab("/")
  add_text(tab, with_offers(theirs, [(1, 99.9, 10), (1, 99.95, 20)]).write())
  expect tab.is_visible(
    "Already in your plan, and counted once: Tallinn data center (at your 99.92%, not the file's 99.5%), X-Road gateway."
  )

  // The service needed both of them already.
  expect verdict(tab)[1] == "53.39 min" and part_count(tab) == 12
  expect offered(tab)[6..] == ["Tallinn data center", "Tallinn data center"]
  expect savings(tab).ends_with("| No better than now | 12.95 min")
}

test "a plan can be added to itself, and the notice stays short" {
  set_time_limit(120s)
  tab = open_tab("/")
  add_text(tab, Example.benefit.plan().write())
  expect verdict(tab)[1] == "53.39 min" and part_count(tab) == 12 and offered(tab).size == 12
  expect tab.is_visible(
    "Already in your plan, and counted once: X-Road gateway, Smart-ID, Mobile-ID, Population main, Tallinn data center, and 7 more."
  )
}

// A test can't press the chooser's Cancel.
test "nothing happens until a file is chosen" {
  tab = open_tab("/")
  tab.click("Add from a file")
  expect tab.is_disabled("Undo") and not tab.has_text(css(".toasts"), "file")
}

test "a notice about a file leaves the group's panel clear for the next one" {
  tab = open_tab("/")
  tab.resize(each(1101, 1400, 2200), 900)
  add_text(tab, "hello")
  notice = tab.bounding_box(css(".toasts [data-kind=error]"))
  expect notice.x > 0.0 and not notice.overlaps(tab.bounding_box(css(".inspector")))
}

test "every part whose uptime differs is named, until the notice is closed" {
  set_time_limit(120s)
  mine: List<(Text, Text)> = [
    ("X-Road gateway", "99.98"), ("Smart-ID", "99.5"), ("Mobile-ID", "99"),
    ("Population main", "99.7"), ("Population backup", "99"), ("Tallinn data center", "99.92"),
    ("Health Insurance Fund", "99.5"),
  ]
  tab = open_tab("/")
  add_text(tab, team(mine.map(it => (copy it.0, Percent(95)))).write())
  expect verdict(tab)[1] == "1,452.73 min"
  wait(1m)
  named = mine.map(it => "{it.0} (at your {it.1}%, not the file's 95%)")
  expect tab.texts(css(".toast span"))
    == ["Already in your plan, and counted once: {named.join(", ")}."]
  tab.click("Dismiss")
  expect tab.count(css(".toast")) == 0
}

test "a notice of parts whose uptimes all agree goes by itself" {
  tab = open_tab("/")
  add_text(tab, team([("X-Road gateway", 99.98)]).write())
  expect verdict(tab)[1] == "53.39 min"
  wait(10s)
  expect tab.texts(css(".toast span"))
    == ["Already in your plan, and counted once: X-Road gateway."]
  wait(10s)
  expect tab.count(css(".toast")) == 0
}

test "a notice that stays names the parts that differ first, and counts those after the fifth" {
  set_time_limit(120s)
  theirs = team([
    ("X-Road gateway", 99.98), ("Smart-ID", 99.5), ("Mobile-ID", 98), ("Population main", 99.7),
    ("Population backup", 99), ("Tallinn data center", 99.95), ("Health Insurance Fund", 99.5),
  ])
  tab = open_tab("/")
  add_text(tab, theirs.write())
  expect verdict(tab)[1] == "1,452.73 min"
  wait(1m)
  expect tab.texts(css(".toast span")) == [
    "Already in your plan, and counted once: Mobile-ID (at your 99%, not the file's 98%), Tallinn data center (at your 99.92%, not the file's 99.95%), X-Road gateway, Smart-ID, Population main, and 2 more.",
  ]
}

test "a file's offer for a part that we share stays when the file's group is removed" {
  theirs = with_offers(team([("Tallinn data center", 99.92)]), [(0, 99.99, 1)])
  tab = open_tab("/")
  add_text(tab, theirs.write())
  tab.click("Remove from here")
  expect offered(tab).size == 7 and verdict(tab)[1] == "53.39 min"
  expect answer(tab) == [
    "The cheapest way to keep 99.9% costs €1 a month, and leaves 23.17 min of downtime.",
    "Tallinn data center at 99.99%, for €1",
  ]
}

test "a part that a file spells in two ways is named once, with each uptime that differs" {
  (first, figures): (Percent, Str) = each((99, "98%"), (98, "98%"), (97, "97% or 98%"))
  tab = open_tab("/")
  add_text(tab, team([("Mobile–ID", first), ("Mobile-ID", 98)]).write())
  expect verdict(tab)[1] == "482.72 min"
  expect tab.texts(css(".toast span")) == [
    "Already in your plan, and counted once: Mobile-ID (at your 99%, not the file's {figures}).",
  ]
}

test "on a phone, notices of 60 long names can be read from end to end, and closed" {
  set_time_limit(120s)
  names = List.filled_by(60, at => "{at}".pad_end(60, fill: 'W'))
  mine = team(names.map(name => (copy name, Percent(99.9999))))
  theirs = team(names.map(name => (copy name, Percent(95))))
  tab = open_plan(mine, width: 320, is_touch: true)
  screen = BoundingBox { x: 0.0, y: 0.0, width: 320.0, height: 900.0 }
  add_text(tab, theirs.write())
  add_text(tab, theirs.write().replace("95.0000", "96.0000"))
  (words, close) = (css(".toast:first-child span"), css(".toast:first-child button"))
  tab.scroll_by(close, 0.0, 500.0)
  expect is_inside(tab.bounding_box(css(".toast:last-child")), screen)
  tab.scroll_by(css(".toast:last-child button"), 0.0, -500.0)

  // The newest is on top.
  for figure in ["96%", "95%"] {
    text = tab.texts(words)[0]
    expect names.all(name => text.contains("{name} (at your 99.9999%, not the file's {figure})"))
    expect [words, close].all(it => is_inside(tab.bounding_box(it), screen))
    expect not tab.overflows_horizontally(css(".toasts, .toast, .toast span"))

    // If the words didn't scroll in their box, the list or the page would.
    before = tab.bounding_boxes(css("h1, .toast"))
    tab.scroll_by(words, 0.0, 2000.0)
    expect tab.bounding_boxes(css("h1, .toast")) == before
    tab.tap(close)
    wait(1s)
  }

  expect tab.count(css(".toast")) == 0
}

// The figures for the first example were worked out apart from this code, as exact fractions over
// all 4,096 combinations of its twelve parts.
import test_tabs { css, open_tab, role, wait }
import ./helpers { add_offer, add_part, answer, enter, open_blocks, open_plan, start_from, verdict }
import ./rules/edits { Entry }
import ./rules/examples { Example }
import ./rules/helpers as shapes
import ./rules/percent { Percent }
import ./rules/plan { Plan }

with test_tabs

test "the first example misses its promise, and the page says what would help" {
  tab = open_tab("/")
  expect verdict(tab) == ["We can't promise 99.9%", "53.39 min", "10.19 min", "99.8764%"]
  expect tab.is_visible("Allows 43.20 min in 30 days")
  expect tab.texts(css(".insights li")) == [
    "Improving Tallinn data center would save the most, up to 34.54 min. At 99.9437% it would meet the promise.",
    "2 shared parts are each counted once. Counting every place separately would give 19.77 min, which is too hopeful.",
  ]
  expect tab.attribute(css(".within"), "style") == "width: 80.9%;"
  expect tab.attribute(css(".over"), "style") == "width: 19.1%;"
  expect tab.attribute(css(".budget .limit"), "style") == "left: 80.9%;"
}

// The two servers are both down 0.01² of the time, so the service is up 0.9999 times the data
// center's uptime.
test "the example in README.md runs as it's told" {
  set_time_limit(120s)
  tab = open_tab("/")
  start_from(tab, "An empty plan")
  expect tab.value("Monthly promise") == "99.9" and tab.is_visible("Allows 43.20 min in 30 days")

  servers = ["Main server", "Backup server"]
  tab.click("Add a group")
  for name in servers { add_part(tab, "Add a part", name, uptime: "99") }
  expect verdict(tab)[..2] == ["We can promise 99.9%", "4.32 min"]

  for name in servers {
    tab.click(css(".tile strong", text: name))
    tab.click("Also needs")
    expect tab.value("Its uptime") == "99.9"
    add_part(tab, "Add the dependency", "Data center")
  }

  expect verdict(tab)[..2] == ["We can't promise 99.9%", "47.52 min"]
  expect tab.has_text(css(".insights"), "separately would give 5.22 min, which is too hopeful.")
  expect tab.texts(css(".part button, .amount, .needed"))[..3]
    == ["Data center", "43.20 min", "Try 99.91%"]

  add_offer(tab, "Main server", "99.9", "100")
  add_offer(tab, "Data center", "99.95", "300")
  expect answer(tab)[1..] == ["Data center at 99.95%, for €300"]
  for step in ["Tick the cheapest", "Apply"] { tab.click(step) }
  expect verdict(tab)[..2] == ["We can promise 99.9%", "25.92 min"]
}

test "the most that the page says can be promised is kept, and a step more isn't" {
  tab = open_tab("/")
  enter(tab, "Monthly promise", "99,8764")
  expect verdict(tab) == ["We can promise 99.8764%", "53.39 min", "<0.01 min", "99.8764%"]
  enter(tab, "Monthly promise", "99.8765")
  expect verdict(tab)[0] == "We can't promise 99.8765%"
}

test "the page says so when even a perfect part can't meet the promise" {
  tab = open_tab("/")
  tab.click("Promise 99.99%")
  expect tab.texts(css(".insights li"))[0]
    == "Improving Tallinn data center would save the most, up to 34.54 min. But even a perfect part can't meet the promise alone."
  tab.click("Promise 99.5%")
  expect verdict(tab) == ["We can promise 99.5%", "53.39 min", "162.61 min", "99.8764%"]
}

test "a mistyped promise is explained, and changes nothing" {
  tab = open_tab("/")
  enter(tab, "Monthly promise", "999")
  expect tab.texts(role(:alert)) == ["It can't be more than 100%."]
  expect tab.value("Monthly promise") == "999" and verdict(tab)[0] == "We can't promise 99.9%"

  tab.press_in("Monthly promise", "escape")
  expect tab.value("Monthly promise") == "99.9" and tab.count(role(:alert)) == 0

  enter(tab, "Monthly promise", "lots")
  tab.click("Promise 99%")
  expect tab.value("Monthly promise") == "99" and tab.count(role(:alert)) == 0
}

test "the diagram has a tile for each place, and each group's own uptime" {
  tab = open_tab("/")
  expect tab.texts(css(".frame small")) == [
    "One of 2 · 99.995%",
    "One of 2 · 99.9954%",
    "One of 2 · 99.916%",
    "At least 2 of 3 · 99.9889%",
  ]
  expect tab.texts(css(".gate")) == ["1", "1", "1", "2"]
  expect tab.texts(css(".tile small")).join(" ")
    == "99.98% 99.5% 99% 99.7% 99.92% 99% 99.8% 99.6% 99.92% 99% 99.92% 99.7% 99.5% 99% 99.8%"
  expect tab.texts(css(".tile .shared-mark")) == ["×3", "×2", "×3", "×3", "×2"]
  expect tab.attribute(css("#place-1 .saving"), "style") == "width: 25%;"
}

test "selecting a shared part marks it in every place" {
  tab = open_tab("/")
  tab.click(css("#place-8"))
  expect tab.texts(css(".twin strong")) == List.filled(3, "Tallinn data center")
  expect tab.count(css(".tile[aria-current=true]")) == 1
}

test "no run of clicks and typing breaks the page" {
  set_time_limit(120s)
  open_tab("/").run_random_steps(60)
}

test "a mistake's message doesn't move the page under the next click" {
  tab = open_tab("/")
  tab.click(css(".part button", text: "Smart-ID"))
  tab.type("Uptime of Unemployment Fund", "ann@example.com")
  tab.click("Remove from here")
  expect tab.count(css(".tile")) == 14
  expect tab.texts(role(:alert)) == ["Enter a percentage, such as 99.95."]
}

fn with_parts(take plan: Plan, group: Int, names: [Int]) -> Plan {
  var grown = plan
  for name in names {
    grown = edits.apply(grown, :add_part(group, Entry { name: "P{name}", uptime: 99.99 }))
  }

  grown
}

test "the advice fits a plan with a repeated part, or with nothing for one part to save" {
  var plan = with_parts(Example.blank.plan(), 0, [0, 0])
  expect open_plan(plan).texts(css(".insights li")) == [
    "Improving P0 would save the most, up to 4.32 min.",
    "1 shared part is counted once. Counting every place separately would give 8.64 min, which is too gloomy.",
  ]

  plan = edits.apply(plan, :set_uptime(0, 100))
  expect open_plan(plan).texts(css(".insights li"))
    == ["There's no downtime left to save.", "1 shared part is counted once."]

  plan = edits.apply(edits.apply(with_parts(plan, 0, [1]), :set_uptime(0, 0)), :set_uptime(1, 0))
  tab = open_plan(plan)
  expect verdict(tab) == ["We can't promise 99.9%", "43,200.00 min", "43,156.80 min", "0%"]
  expect tab.texts(css(".insights li"))[0]
    == "No one part would save any downtime, even if it were perfect."
}

test "a plan of the largest size lists every part, and takes no more" {
  set_time_limit(120s)
  tab = open_plan(with_parts(Example.blank.plan(), 0, List.filled_by(199, place => place % 60)))

  // However often they're repeated, 60 parts in a line are up 0.9999^60 of the time.
  expect verdict(tab)[1..] == ["258.44 min", "215.24 min", "99.4017%"]
  expect tab.count(css(".tile")) == 199 and tab.count(css(".rank", text: "1")) == 60
  tab.click("Add a group")
  expect tab.has_text(css(".toasts"), "A plan can have up to 200 blocks.")
}

test "20 registries with backups, in 8 shared data centers, get a verdict" {
  set_time_limit(120s)
  tab = open_plan(shapes.registries(20, 8, at => (at % 4, 4 + at % 4)))

  // Each pair of data centers serves five registries, and the four pairs are independent.
  expect verdict(tab) == ["We can't promise 99.9%", "55.99 min", "12.79 min", "99.8703%"]
  expect tab.texts(css(".part button"))[40..] == ["P0", "P1", "P2", "P3", "P4", "P5", "P6", "P7"]
  expect tab.texts(css(".amount"))[43..45] == ["2.14 min", "1.10 min"]
  expect tab.count(css(".tile")) == 80 and tab.count(css(".rank")) == 48
}

test "24 registries that take turns among 11 data centers, with backups in a twelfth, get a verdict" {
  set_time_limit(120s)
  tab = open_plan(shapes.registries(24, 12, at => (at % 11, 11)))

  // Once the twelfth center's state is known, the other eleven are independent.
  expect verdict(tab) == ["We can't promise 99.9%", "67.30 min", "24.10 min", "99.8442%"]
  expect tab.count(css(".tile")) == 96 and tab.count(css(".rank")) == 60
}

test "a plan that's too tangled says so, and can still be edited" {
  set_time_limit(120s)
  tab = open_blocks(shapes.grid(), List<Percent>.filled(56, 99.99))
  expect verdict(tab) == ["This plan is too tangled to work out exactly"]
  tab.click(css("#place-3"))
  tab.click("in P0 group")
  wait(1s)  // The next link is in the same place, so this mustn't be taken for a double press.
  tab.click("in P0 group")
  tab.click("Remove from here")
  expect verdict(tab)[..2] == ["We can promise 99.9%", "<0.01 min"]
}

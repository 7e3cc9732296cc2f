import test_tabs { becomes_true, css, open_tab, wait }
import ../helpers {
  add_offer, answer, enter, open_plan, save_unheard, saved_text, savings, start_from, tick_offers,
  ticks, trial, verdict,
}
import ../rules/helpers as shapes { group, part, plan_of, with_offers }
import ../rules/plan { Plan }

with test_tabs

test "the first example says what each offer saves, and what to buy for each promise" {
  set_time_limit(120s)
  tab = open_tab("/")
  expect savings(tab) == "8.64 min | 30.23 min | 4.32 min | 3.09 min | 1.94 min | 1.55 min"
  expect answer(tab) == [
    "The cheapest way to keep 99.9% costs €1,050 a month, and leaves 42.82 min of downtime.",
    "Tallinn data center at 99.94%, for €900",
    "Mobile-ID at 99.9%, for €150",
  ]
  tab.click("Promise 99.95%")
  expect answer(tab) == [
    "The cheapest way to keep 99.95% costs €4,150 a month, and leaves 21.22 min of downtime.",
    "Tallinn data center at 99.99%, for €4,000",
    "Mobile-ID at 99.9%, for €150",
  ]
  enter(tab, "Monthly promise", "99.97")
  expect answer(tab) == [
    "The cheapest way to keep 99.97% costs €5,400 a month, and leaves 12.26 min of downtime.",
    "Tallinn data center at 99.99%, for €4,000",
    "X-Road gateway at 99.99%, for €700",
    "Unemployment Fund at 99.9%, for €300",
    "Mobile-ID at 99.9%, for €150",
    "Business backup at 99.9%, for €250",
  ]
  tab.click("Promise 99.99%")
  expect answer(tab) == [
    "No set of these offers keeps 99.99%. At best they leave 12.26 min of downtime, and we could promise 99.9716%.",
  ]
  tab.click("Promise 99.5%")
  expect answer(tab) == ["The promise is kept without any offer."]
}

test "an offer that its part has reached isn't chosen, until the part falls behind again" {
  set_time_limit(120s)
  tab = open_tab("/")
  enter(tab, "Uptime of Tallinn data center", "99.94")
  expect savings(tab).starts_with("No better than now | 21.59 min |")
  expect answer(tab) == [
    "The cheapest way to keep 99.9% costs €150 a month, and leaves 42.82 min of downtime.",
    "Mobile-ID at 99.9%, for €150",
  ]
  enter(tab, "Uptime of Tallinn data center", "99.93")
  expect savings(tab).starts_with("4.32 min |")
  expect answer(tab) == [
    "The cheapest way to keep 99.9% costs €700 a month, and leaves 42.49 min of downtime.",
    "Unemployment Fund at 99.9%, for €300",
    "Mobile-ID at 99.9%, for €150",
    "Business backup at 99.9%, for €250",
  ]
}

test "a plan has no answer until it has offers, and the answer follows a change to one" {
  set_time_limit(120s)
  tab = open_tab("/")
  start_from(tab, "A backup in the same building")
  expect answer(tab).is_empty() and tab.count(css(".no-figures")) == 0
  add_offer(tab, "Backup server", "99.9", "100")
  add_offer(tab, "Main server", "99.9", "100")
  add_offer(tab, "Data center", "99.955", "300")
  expect answer(tab) == [
    "The cheapest way to keep 99.95% costs €400 a month, and leaves 19.87 min of downtime.",
    "Backup server at 99.9%, for €100",
    "Data center at 99.955%, for €300",
  ]
  enter(tab, "Uptime in offer 2, for Main server", "99.95")
  expect answer(tab) == [
    "The cheapest way to keep 99.95% costs €400 a month, and leaves 19.66 min of downtime.",
    "Main server at 99.95%, for €100",
    "Data center at 99.955%, for €300",
  ]
}

test "an offer that saves nothing alone says so, and is still named if it's in the set" {
  sites = group(:one, [group(:all, [part(0), part(1)]), group(:all, [part(2), part(3)])])
  tab = open_plan(with_offers(plan_of([sites], [99, 99.9, 0, 0], promise: 99.95), [
    (0, 99.99, 900), (2, 99, 200), (3, 99.9, 300), (1, 99.99, 900),
  ]))
  expect verdict(tab)[1] == "474.77 min"
    and savings(tab) == "427.25 min | 0 min | 0 min | 38.49 min"
  expect answer(tab)[1..] == ["P2 at 99%, for €200", "P3 at 99.9%, for €300"]
}

test "an unfinished plan keeps its offers, and gives no figures for them" {
  tab = open_tab("/")
  tab.click("Add a group")
  expect answer(tab).is_empty() and tab.count(css(".offered-part")) == 6
  expect not tab.has_text(css(".buying"), " min")
  expect tab.is_visible("These offers will get their figures when the plan is finished.")
  tab.click("Undo")
  expect answer(tab).size == 3 and tab.has_text(css(".buying"), " min")
}

test "so does a plan that's too tangled" {
  set_time_limit(120s)
  tab = open_plan(with_offers(plan_of(shapes.grid(), List<Percent>.filled(56, 99)), [(0, 100, 1)]))
  wait(1s)
  expect answer(tab).is_empty() and tab.count(css(".offered-part")) == 1
  expect not tab.has_text(css(".buying"), " min")
  expect tab.is_visible("The plan is too tangled to work out what these offers would do.")
}

// 30 parts in a line at 99.99%, of which the first 12 can be made perfect, for €1 to €12.
fn long_line() -> Plan {
  line = plan_of(List.filled_by(30, id => part(id)), List<Percent>.filled(30, 99.99), promise: 99.8)
  with_offers(line, List.filled_by(12, id => (id, Percent(100), id + 1)))
}

const working = "Working out the cheapest set of offers…"

test "a large plan's answer comes later, and an earlier plan's is never shown" {
  set_time_limit(120s)
  tab = open_plan(long_line())

  // Ten perfect parts leave 0.9999^20, which is just over 99.8%.
  expect becomes_true(30s, () => answer(tab)[0] != working)
  expect answer(tab)[0]
    == "The cheapest way to keep 99.8% costs €55 a month, and leaves 86.32 min of downtime."
  expect savings(tab) == List.filled(12, "4.31 min").join(" | ")

  tab.click("Promise 99.5%")
  expect answer(tab) == [working] and verdict(tab)[0] == "We can promise 99.5%"
  expect not tab.has_text(css(".buying"), " min")

  // This edit comes before the answer to the last one.
  tab.click("Promise 99.9%")
  always(
    () => not tab.has_text(css("main"), "kept without"),
    () => expect becomes_true(30s, () => answer(tab)[0] != working),
  )
  expect answer(tab) == [
    "No set of these offers keeps 99.9%. At best they leave 77.69 min of downtime, and we could promise 99.8201%.",
  ]
}

test "ticked offers show their figures, and change the plan's only when they're applied" {
  set_time_limit(120s)
  tab = open_tab("/")
  others = css(".verdict, .tile, .frame, .ranking, .saves, .cheapest")
  before = tab.texts(others)
  expect tab.is_disabled("Apply")
  tick_offers(tab, [3, 4, 5])
  expect trial(tab) == ["This set wouldn't keep 99.9%.", "€1,150", "44.05 min", "53.39 min"]
  expect tab.texts(css(".trial dt")) == ["Price a month", "Downtime with it", "Downtime today"]
  expect tab.texts(others) == before and tab.is_disabled("Undo")

  tab.click("Tick the cheapest")
  expect ticks(tab) == [1, 5]
  expect trial(tab) == ["This set would keep 99.9%.", "€1,050", "42.82 min", "53.39 min"]
  tab.click("Apply")
  expect verdict(tab)[..2] == ["We can promise 99.9%", "42.82 min"]
  expect tab.count(css(".tile small", text: "99.94%")) == 3
  expect tab.texts(css(".offered-part b"))
    == ["Tallinn data center", "X-Road gateway", "Unemployment Fund", "Business backup"]
  expect tab.value("Price of offer 1, for Tallinn data center") == "4000"
  expect ticks(tab).is_empty() and tab.is_disabled("Tick the cheapest")

  tab.click("Undo")
  expect tab.texts(others) == before and tab.is_disabled("Undo") and ticks(tab).is_empty()
}

test "a part has one tick at most, and a set's figures follow the edits that it outlasts" {
  set_time_limit(120s)
  tab = open_tab("/")
  tick_offers(tab, [1, 5, 3, 2, 3])
  expect ticks(tab) == [2, 5] and trial(tab)[1..3] == ["€4,150", "21.22 min"]
  enter(tab, "Price of offer 5, for Mobile-ID", "151")
  tab.click("Promise 99.99%")
  expect trial(tab)[..2] == ["This set wouldn't keep 99.99%.", "€4,151"]
  tab.click("Undo")
  expect trial(tab)[..2] == ["This set would keep 99.9%.", "€4,151"]
}

test "the line under the headline leads to the offers" {
  tab = open_tab("/")
  tab.resize(390, 800)
  tab.click("Offers")
  expect becomes_true(2s, () => 0.0 <= tab.bounding_box(css(".buying h2")).y < 760.0)
  expect tab.is_focused(css(".buying"))
}

test "a set isn't applied over work that this tab hasn't heard of yet" {
  tab = open_tab("/")
  tab.click("Tick the cheapest")
  newer = long_line().write()
  save_unheard(tab, newer)
  tab.click("Apply")
  expect saved_text(tab) == newer and ticks(tab).is_empty()
}

test "on a large plan, a set's figures come later too, and are never an earlier set's" {
  set_time_limit(120s)
  tab = open_plan(long_line())
  tick_offers(tab, [12])
  expect becomes_true(30s, () => trial(tab)[2] != "…")
  expect trial(tab) == ["This set wouldn't keep 99.8%.", "€12", "125.10 min", "129.41 min"]
  tick_offers(tab, [1])
  expect trial(tab) == ["Working out this set's downtime…", "€13", "…", "129.41 min"]
  expect becomes_true(30s, () => trial(tab)[2] == "120.80 min")
  tab.click("Apply")
  expect verdict(tab)[..2] == ["We can't promise 99.8%", "120.80 min"]
}

test "the cheapest of 4,096 sets is there as soon as an edit is made, on 8 registries" {
  set_time_limit(120s)
  hosted = shapes.registries(8, 3, at => (at % 3, (at + 1) % 3))
  tab = open_plan(with_offers(hosted, List.filled_by(12, id => (id, Percent(99.99), 100 + 7 * id))))
  enter(tab, "Monthly promise", "99.98")
  expect answer(tab)[0]
    == "The cheapest way to keep 99.98% costs €866 a month, and leaves 8.62 min of downtime."
  tab.click("Tick the cheapest")
  expect ticks(tab) == [2, 5, 6, 8, 11, 12] and trial(tab)[1..3] == ["€866", "8.62 min"]
}

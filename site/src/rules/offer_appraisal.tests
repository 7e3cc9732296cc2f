import ./examples { Example }
import ./helpers {
  Few, Shape, block_of, finished, grid, group, listed_minutes, listed_outage, listed_step, part,
  plan_of, with_offers,
}
import ./edits

fn appraised(plan: Plan) -> Appraisal {
  appraisal_of(plan) else panic("the plan should have an appraisal")
}

// The answer in short, with a letter for each offer.
fn answer_for(plan: Plan) -> Text {
  match appraised(plan).answer {
    :kept_already => "kept"
    :cheapest(set, downtime) => {
      letters = set.map(offer => "ABCDEFGHIJKL"[offer.id..offer.id + 1]).join("")
      "{letters} {offers.total_price(set)} {minutes.show(downtime)}"
    }
    :out_of_reach(downtime, most) => "none {minutes.show(downtime)} {percent.show(most)}"
  }
}

fn promising(plan: Plan, promise: Percent) -> Plan { edits.apply(plan, :set_promise(promise)) }

test "the first example has a cheapest set for each promise within its reach" {
  promises: List<Percent> = [99.5, 99.9, 99.95, 99.97, 99.99]
  answers = promises.map(promise => answer_for(promising(Example.benefit.plan(), promise)))
  expect answers == [
    "kept",
    "AE 1050 42.82 min",
    "BE 4150 21.22 min",
    "BCDEF 5400 12.26 min",
    "none 12.26 min 99.9716%",
  ]
}

test "of two sets at one price, the one with less downtime wins, and else the earlier offer" {
  plan =
    with_offers(Example.false_backup.plan(), [(2, 99.9, 100), (0, 99.9, 100), (1, 99.955, 300)])
  expect answer_for(plan) == "AC 400 19.87 min"
  expect answer_for(edits.apply(plan, :set_offer_uptime(1, 99.95))) == "BC 400 19.66 min"
}

test "a difference in downtime that's far too small to show still decides" {
  // P1 and P2 only matter while the other three of their group are down.
  spares = group(:one, [part(1), part(2), part(3), part(4)])
  plan = plan_of([part(0), spares], [99, 99.999, 99.999, 99.999, 99.999], promise: 99.5)
  expect answer_for(with_offers(plan, [(0, 99.9, 5), (1, 99.9991, 0), (1, 99.9992, 0)]))
    == "AC 5 43.20 min"
}

test "fewer offers win over an earlier one, and a free offer that saves nothing isn't bought" {
  // P1 and P2 at 90% each are as good as P0 at 81%, and P3 never matters.
  either = group(:one, [part(0), group(:all, [part(1), part(2)]), group(:all, [part(3), part(4)])])
  plan = plan_of([either], [0, 0, 0, 0, 0], promise: 81)
  quotes: List<(Int, Percent, Int)> = [(3, 50, 0), (1, 90, 50), (2, 90, 50), (0, 81, 100)]
  expect answer_for(with_offers(plan, quotes)) == "D 100 8,208.00 min"
}

test "offers that save nothing alone can be the cheapest set together" {
  sites = group(:one, [group(:all, [part(0), part(1)]), group(:all, [part(2), part(3)])])
  plan = with_offers(plan_of([sites], [99, 99.9, 0, 0], promise: 99.95), [
    (0, 99.99, 900), (2, 99, 200), (3, 99.9, 300), (1, 99.99, 900),
  ])
  expect appraised(plan).savings.values().map(minutes.show)
    == ["427.25 min", "0 min", "0 min", "38.49 min"]
  expect answer_for(plan) == "BC 500 5.22 min"
}

test "a set that just reaches the promise keeps it, and a step more is out of reach" {
  plan = with_offers(plan_of([part(0), part(1)], [99, 99]), [(0, 99.9, 100), (1, 99.9, 100)])
  expect answer_for(promising(plan, 99.8001)) == "AB 200 86.36 min"
  expect answer_for(promising(plan, 99.8002)) == "none 86.36 min 99.8001%"
}

test "a promise that's kept needs no offer, not even a free one" {
  expect answer_for(with_offers(plan_of([part(0)], [99.9]), [(0, 100, 0)])) == "kept"
}

test "if every offer is no better than now, the best is today's downtime" {
  plan = with_offers(plan_of([part(0)], [99]), [(0, 99, 1), (0, 50, 0)])
  expect answer_for(plan) == "none 432.00 min 99%" and appraised(plan).savings.is_empty()
}

test "a tangled plan gets a second try, and no appraisal if that fails too" {
  set_time_limit(120s)
  scattered = helpers.registries(24, 12, at => (at % 11, 11))
  expect report.of(scattered) == :too_tangled
  expect answer_for(with_offers(scattered, [(11, 100, 1)])).starts_with("none")
  expect appraisal_of(plan_of(grid(), List<Percent>.filled(56, 99))) is none
}

// With so few uptimes and prices, sets often tie, and an offer is often no better than its part.
table Grade | uptime: Percent {
  dead      | 0
  poor      | 50
  fair      | 90
  good      | 99.9
  better    | 99.9001
  perfect   | 100
}

type Cost = Int where 0 <= it <= 3
type Quotes = List<(Few, Grade, Cost)> where it.size <= 8

// What decides between two sets, first to last: the price, the exact outage, the number of offers,
// and where those offers are in the list. The least wins.
type Ranked = (Int, i128, Int, List<Int>)

// Every set that can be bought, found by counting through the bits of a number.
fn ranked_sets(plan: Plan, shape: Shape, own: [Steps]) -> List<Ranked> {
  var found = List<Ranked>()
  for bits in 0..(1 << plan.offers.size) {
    places = List.filled_by(plan.offers.size, at => at).filter(at => (bits >> at) & 1 == 1)
    set = places.map(at => plan.offers[at])
    if Set.of(set.map(it => it.part)).size < set.size { continue }
    if set.any(it => it.uptime.units <= own[it.part]) { continue }
    var raised: List<Steps> = copy own
    for offer in set { raised[offer.part] = Steps(offer.uptime.units) }
    found.push((set.sum(it => Int(it.price)), listed_outage(shape, raised), set.size, places))
  }

  found.sorted()
}

test "the answer and the savings are those of a list of every set and every combination" (
  shapes: [Shape; 2],
  grades: [Grade; 5],
  quotes: Quotes,
) {
  set_time_limit(120s)
  members = shapes.map(shape => finished(shape))
  bare = plan_of(members.map(block_of), grades.map(grade => grade.uptime))
  plan = with_offers(
    bare,
    quotes.map(
      ((at, grade, cost)) => (bare.parts[at % bare.parts.size].id, grade.uptime, Int(cost))
    ),
  )
  sets = ranked_sets(plan, :all(members), grades.map(grade => percent.steps(grade.uptime)))
  now = sets.first_where(it => it.2 == 0)?.1 else panic("the empty set can be bought")
  least = sets.map(it => it.1).min() else now

  savings = appraised(plan).savings
  expect savings
    == Map.of(sets.filter(it => it.2 == 1), it => (it.3[0], listed_minutes(now - it.1)))

  // Some set only just keeps each of these promises, or only just misses it.
  limits = sets.map(it => Int((it.1 + listed_step - 1) / listed_step))
  for allowed in Set.of(limits + limits.map(it => max(it - 1, 0))) {
    expected: Answer = match sets.first_where(it => it.1 <= allowed * listed_step) {
      _ if now <= allowed * listed_step => :kept_already
      some(it) => :cheapest(it.3.map(at => plan.offers[at]), listed_minutes(it.1))
      none => :out_of_reach(
        listed_minutes(least),
        percent.from_steps(Steps((1_000_000 * listed_step - least) / listed_step)),
      )
    }

    promise = percent.from_steps(Steps(all_steps - allowed))
    expect appraised(promising(plan, promise)).answer == expected
    if expected is :cheapest(set, downtime) {
      bought = edits.apply(promising(plan, promise), :buy(set.map(offer => offer.id)))
      expect report.of(bought) is :ready(found) and found.is_kept and found.downtime == downtime
    }
  }
}

type Center = Int where 0 <= it < 3

test "8 registries in 3 data centers don't wait for their answer, wherever each is hosted" (
  hosts: [(Center, Center); 8],
) {
  expect is_quick(helpers.registries(8, 3, at => (Int(hosts[at].0), Int(hosts[at].1))))
}

test "a plan with many parts, or with few that are tangled, does" {
  expect not is_quick(helpers.registries(9, 3, at => (at % 3, (at + 1) % 3)))
  expect not is_quick(plan_of([helpers.tangle(10)], List<Percent>.filled(20, 99)))
}

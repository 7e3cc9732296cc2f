// What a plan's offers would save, and the cheapest set of them that keeps the promise.
import big { Integer }
import ./decisions
import ./edits
import ./forecast
import ./meaning { is_share, keeps, outage_weight, whole_weight }
import ./minutes { Minutes }
import ./monotony
import ./offers { Offer, can_be_bought, picked, uptimes_with }
import ./ordering
import ./percent { Percent, Steps, all_steps }
import ./plan { Plan }
import ./report { ids, uptimes }
import ./weighing { Scales }

pub type Answer =
  | kept_already
  | cheapest(set: List<Offer>, downtime: Minutes)
  | out_of_reach(downtime: Minutes, availability: Percent)  // The best that any set can do.

// By its id, `savings` has what each offer would save alone, unless it's no better than now.
pub data Appraisal { savings: Map<Int, Minutes>, answer: Answer }

spec fn outage_with(set: [Offer], plan: Plan) -> Int {
  outage_weight(plan.root(), ids(plan), uptimes_with(set, plan.parts), [])
}

spec fn keeps_with(set: [Offer], plan: Plan, promise: Steps) -> Bool {
  keeps(plan.root(), ids(plan), uptimes_with(set, plan.parts), promise)
}

spec fn is_on_offer(set: [Offer], plan: Plan) -> Bool {
  can_be_bought(set, plan.parts) and offers.is_drawn_from(set, plan.offers)
}

// The price comes first, then the exact downtime, and then the number of offers.
spec fn is_as_good(set: [Offer], other: [Offer], plan: Plan) -> Bool {
  (price, others_price) = (set.sum(it => Int(it.price)), other.sum(it => Int(it.price)))
  if price != others_price { return price < others_price }
  if outage_with(set, plan) != outage_with(other, plan) {
    return outage_with(set, plan) < outage_with(other, plan)
  }

  set.size <= other.size
}

// What each answer tells the architect.
spec fn is_right(answer: Answer, plan: Plan) -> Bool {
  (promise, whole) = (plan.promise.units, whole_weight(plan.parts.size))
  match answer {
    :kept_already => keeps_with([], plan, promise)
    :cheapest(set, downtime) => is_on_offer(set, plan)
      and keeps_with(set, plan, promise)
      and is_share(downtime, outage_with(set, plan), whole)
      and every chosen: List<Int> {
        other = picked(plan.offers, chosen)
        if can_be_bought(other, plan.parts) and keeps_with(other, plan, promise) {
          is_as_good(set, other, plan)
        }
      }
    :out_of_reach(downtime, availability) => (every chosen: List<Int> {
      set = picked(plan.offers, chosen)
      if can_be_bought(set, plan.parts) { not keeps_with(set, plan, promise) }
    }) and any best: List<Offer> { is_at_best(best, downtime, availability, plan) }
  }
}

// Whether no set leaves less downtime than this one, and these are its figures.
spec fn is_at_best(best: [Offer], downtime: Minutes, availability: Percent, plan: Plan) -> Bool {
  is_on_offer(best, plan)
    and is_share(downtime, outage_with(best, plan), whole_weight(plan.parts.size))
    and (every promise: Steps {
      keeps_with(best, plan, promise) == (promise <= availability.units)
    })
    and every chosen: List<Int> {
      set = picked(plan.offers, chosen)
      if can_be_bought(set, plan.parts) { outage_with(best, plan) <= outage_with(set, plan) }
    }
}

spec fn is_saving_of(offer: Offer, saving: Minutes?, plan: Plan) -> Bool {
  some(minutes) = saving else return not can_be_bought([offer], plan.parts)
  can_be_bought([offer], plan.parts)
    and is_share(
      minutes,
      outage_with([], plan) - outage_with([offer], plan),
      whole_weight(plan.parts.size),
    )
}

spec fn is_appraisal_of(plan: Plan, found: Appraisal) -> Bool {
  is_right(found.answer, plan)
    // Nobody is told to pay for a promise that's kept already.
    and (found.answer == :kept_already)
      == keeps(plan.root(), ids(plan), uptimes(plan), plan.promise.units)
    and every offer in plan.offers { is_saving_of(offer, found.savings.get(offer.id), plan) }
}

// Once the cheapest set is applied, the headline has the downtime that was shown for it.
pub proof fn cheapest_set_delivers(before: Plan, set: List<Offer>, downtime: Minutes) {
  require before.is_in_reading_order()
  require is_right(:cheapest(set, downtime), before)
  claim if edits.apply(before, :buy(set.map(offer => offer.id))) returns after {
    if report.of(after) is :ready(found) { found.is_kept and found.downtime == downtime }
  }
}

// What the page shows. As with the report, a plan that's too tangled gets a second try, and it's
// none if that fails too.
pub fn appraisal_of(plan: Plan) -> Appraisal? {
  claim if plan.parts.size <= forecast.always_untangled { result is not none }
  claim if result is some(found) {
    is_appraisal_of(plan, found) or is_appraisal_of(ordering.untangled(plan), found)
  }

  appraise(plan) catch _ {
    appraise(ordering.untangled(plan)) catch _ { return none }
  }
}

// Within both of these, 12 offers take a few tenths of a second at most.
const max_quick_parts = 20
const max_quick_forks = 500

// Whether the plan is small enough for an edit to wait for its appraisal.
pub fn is_quick(plan: Plan) -> Bool {
  if plan.parts.size > max_quick_parts { return false }
  parts = plan.parts.map(part => part.id)
  _ = decisions.of(plan.root(), parts, fork_limit: max_quick_forks) catch _ { return false }
  true
}

fn appraise(plan: Plan) -> Appraisal {
  claim if plan.parts.size <= forecast.always_untangled { succeeds }
  claim if succeeds { is_appraisal_of(plan, result) }

  prove if plan.parts.size <= forecast.always_untangled {
    decisions.most_forks(plan.parts.size) <= decisions.max_forks
  }

  var scales = Scales(plan.root(), plan.parts.map(part => part.id), cut_for(plan))
  whole = weighing.whole_of(plan.parts.size)
  today = Candidate { set: [], price: 0, outage: outage_of([], plan, edit scales) }
  savings = savings_by_offer(plan, today.outage, whole, edit scales)
  prove uptimes_with([], plan.parts) == uptimes(plan)
  if is_kept(today.outage, whole, plan.promise) {
    return Appraisal { savings, answer: :kept_already }
  }

  Appraisal { savings, answer: search(plan, today, whole, edit scales) }
}

// Where to cut the diagram so that each half has about as many sets of offers as the other.
fn cut_for(plan: Plan) -> Size {
  claim result <= plan.parts.size

  choices = plan.parts.map(part => 1 + plan.offers.count(offer => offer.part == part.id))
  var in_all = 1, above = 1
  for count in choices { in_all *= count }
  for position, count in choices {
    if above * above >= in_all { return position }
    above *= count
  }

  plan.parts.size
}

spec fn are_for(scales: Scales, plan: Plan) -> Bool {
  scales.service == plan.root() and scales.parts == ids(plan)
}

fn outage_of(set: [Offer], plan: Plan, edit scales: Scales) -> Integer {
  proved require are_for(scales, plan)
  claim are_for(scales, plan) and result.value() == outage_with(set, plan)
  claim 0 <= result.value() <= whole_weight(plan.parts.size)

  raised = plan.parts.map(part => percent.steps(offers.uptime_of(part, set)))
  prove raised == uptimes_with(set, plan.parts)
  proof meaning.is_a_chance(plan.root(), ids(plan), raised, [])
  scales.outage(raised)
}

fn is_kept(outage: Integer, whole: Integer, promise: Percent) -> Bool {
  outage.mul_int(all_steps).compare(whole.mul_int(all_steps - percent.steps(promise))) <= 0
}

fn savings_by_offer(
  plan: Plan,
  today: Integer,
  whole: Integer,
  edit scales: Scales,
) -> Map<Int, Minutes> {
  proved require are_for(scales, plan) and whole.value() == whole_weight(plan.parts.size)
  proved require today.value() == outage_with([], plan) and today.value() <= whole.value()
  claim are_for(scales, plan)
  claim every offer in plan.offers { is_saving_of(offer, result.get(offer.id), plan) }

  var savings = Map<Int, Minutes>()
  for at, offer in plan.offers {
    invariant every position, it in plan.offers {
      if position < at {
        is_saving_of(it, savings.get(it.id), plan)
      } else {
        not savings.has(it.id)
      }
    }

    if not offer.improves(plan.parts) { continue }
    proof buying_never_hurts([offer], plan)
    savings[offer.id] = forecast.share(today.sub(outage_of([offer], plan, edit scales)), whole)
  }

  savings
}

proof fn buying_never_hurts(set: [Offer], plan: Plan) {
  require can_be_bought(set, plan.parts)
  claim outage_with(set, plan) <= outage_with([], plan)

  monotony.less_outage(
    plan.root(),
    ids(plan),
    uptimes_with([], plan.parts),
    uptimes_with(set, plan.parts),
    [],
    [],
  )
}

data Candidate { set: List<Offer>, price: Int, outage: Integer }

spec fn is_weighed(it: Candidate, plan: Plan) -> Bool {
  is_on_offer(it.set, plan)
    and it.price == it.set.sum(offer => Int(offer.price))
    and it.outage.value() == outage_with(it.set, plan)
    and 0 <= it.outage.value() <= whole_weight(plan.parts.size)
}

// Offers can be worth more together than apart, as a server and its data center are, so no set is
// passed over for what its offers save alone.
fn search(plan: Plan, today: Candidate, whole: Integer, edit scales: Scales) -> Answer {
  proved require are_for(scales, plan) and whole.value() == whole_weight(plan.parts.size)
  proved require is_weighed(today, plan)
  claim is_right(result, plan) and result != :kept_already

  spec promise = plan.promise.units
  sets = offers.sets_of(plan.offers, plan.parts)
  var cheapest: Candidate? = none, best = copy today
  for at, set in sets {
    invariant are_for(scales, plan) and is_weighed(best, plan)
    invariant if cheapest is some(it) { is_weighed(it, plan) and keeps_with(it.set, plan, promise) }
    invariant every done in sets[..at] {
      if keeps_with(done, plan, promise) { cheapest is some(it) and is_as_good(it.set, done, plan) }
    }

    invariant if cheapest is none {
      every done in sets[..at] { best.outage.value() <= outage_with(done, plan) }
    }

    price = offers.total_price(set)
    if cheapest is some(it) and it.price < price { continue }
    candidate = Candidate { set, price, outage: outage_of(set, plan, edit scales) }
    if not is_kept(candidate.outage, whole, plan.promise) {
      if candidate.outage.compare(best.outage) < 0 { best = candidate }
    } else if cheapest.map(it => candidate.beats(it, plan.offers)) else true {
      cheapest = candidate
    }
  }

  if cheapest is some(it) { return :cheapest(it.set, forecast.share(it.outage, whole)) }
  downtime = forecast.share(best.outage, whole)
  availability = percent.from_steps(forecast.availability_of(best.outage, whole))
  prove is_at_best(best.set, downtime, availability, plan)
  :out_of_reach(downtime, availability)
}

fn Candidate.beats(self, other: Candidate, listed: [Offer]) -> Bool {
  if @price != other.price { return @price < other.price }
  order = @outage.compare(other.outage)
  if order != 0 { return order < 0 }
  if @set.size != other.set.size { return @set.size < other.set.size }
  listed.first_where(offer => @set.has(offer) != other.set.has(offer)) is some(earliest)
    and @set.has(earliest)
}

// What a plan's offers would save, and the cheapest set of them that keeps the promise.
import big { Integer }
import ./blocks { Part }
import ./decisions
import ./forecast
import ./meaning { is_share, keeps, outage_weight, whole_weight }
import ./minutes { Minutes }
import ./offers { Offer, can_be_bought, picked, uptimes_with }
import ./ordering
import ./percent { Percent, Steps, all_steps }
import ./plan { Plan }
import ./report { ids, uptimes }
import ./weighing { Scales }

pub type Answer =
  | kept_already
  | cheapest(set: List<Offer>, downtime: Minutes)
  | out_of_reach(downtime: Minutes, availability: Percent)  // The best that any set can do.

// By its id, `savings` has what each offer would save alone, unless it's no better than now.
pub data Appraisal { savings: Map<Int, Minutes>, answer: Answer }

// As with the report, a plan that's too tangled gets a second try.
pub fn in_either_order(plan: Plan) -> Appraisal? {
  appraise(plan) catch _ {
    appraise(ordering.untangled(plan)) catch _ { return none }
  }
}

// Whether the plan is so small that 12 offers take a few tenths of a second at most.
pub fn is_quick(plan: Plan) -> Bool {
  if plan.parts.size > 20 { return false }
  _ = decisions.of(plan.root(), plan.parts.map(part => part.id), fork_limit: 500) catch _ {
    return false
  }

  true
}

fn appraise(plan: Plan) -> Appraisal {
  var scales = Scales(plan.root(), plan.parts.map(part => part.id), cut_for(plan))
  whole = weighing.whole_of(plan.parts.size)
  now = outage_of([], plan.parts, edit scales)
  var savings = Map<Int, Minutes>()
  for offer in plan.offers {
    if not offer.improves(plan.parts) { continue }
    savings[offer.id] = forecast.share(now.sub(outage_of([offer], plan.parts, edit scales)), whole)
  }

  if is_kept(now, whole, plan.promise) { return Appraisal { savings, answer: :kept_already } }
  Appraisal { savings, answer: search(plan, whole, edit scales) }
}

// Where to cut the diagram so that each half has about as many sets of offers as the other.
fn cut_for(plan: Plan) -> Size {
  claim result <= plan.parts.size

  choices = plan.parts.map(part => 1 + plan.offers.count(offer => offer.part == part.id))
  var in_all = 1, above = 1
  for count in choices { in_all *= count }
  for position, count in choices {
    if above * above >= in_all { return position }
    above *= count
  }

  plan.parts.size
}

fn outage_of(set: [Offer], parts: [Part], edit scales: Scales) -> Integer {
  scales.outage(parts.map(part => percent.steps(offers.uptime_of(part, set))))
}

fn is_kept(outage: Integer, whole: Integer, promise: Percent) -> Bool {
  outage.mul_int(all_steps).compare(whole.mul_int(all_steps - percent.steps(promise))) <= 0
}

data Candidate { set: List<Offer>, price: Int, outage: Integer }

// Offers can be worth more together than apart, as a server and its data center are, so no set is
// passed over for what its offers save alone.
fn search(plan: Plan, whole: Integer, edit scales: Scales) -> Answer {
  var best: Candidate? = none, least = copy whole
  for set in offers.sets_of(plan.offers, plan.parts) {
    price = offers.total_price(set)
    if best is some(it) and it.price < price { continue }
    candidate = Candidate { set, price, outage: outage_of(set, plan.parts, edit scales) }
    if candidate.outage.compare(least) < 0 { least = copy candidate.outage }
    if not is_kept(candidate.outage, whole, plan.promise) { continue }
    if best is some(it) and not candidate.beats(it, plan.offers) { continue }
    best = candidate
  }

  if best is some(it) { return :cheapest(it.set, forecast.share(it.outage, whole)) }
  availability = percent.from_steps(forecast.availability_of(least, whole))
  :out_of_reach(forecast.share(least, whole), availability)
}

fn Candidate.beats(self, other: Candidate, listed: [Offer]) -> Bool {
  if @price != other.price { return @price < other.price }
  order = @outage.compare(other.outage)
  if order != 0 { return order < 0 }
  if @set.size != other.set.size { return @set.size < other.set.size }
  listed.first_where(offer => @set.has(offer) != other.set.has(offer)) is some(earliest)
    and @set.has(earliest)
}

// What the headline says that one part could do about the downtime.
import ./forecast { saved_weights }
import ./meaning { is_share, keeps, outage_weight, saved_weight, whole_weight, with_uptime }
import ./minutes { Minutes }
import ./monotony
import ./percent { Percent, Steps, all_steps }
import ./plan { Plan }
import ./report { Finding, ids, is_finding_on, is_ranking_of, uptimes }

// Where the advice names a part, that's the one that would save the most.
pub type Advice =
  | no_downtime
  | no_part_helps
  | could_improve(Finding)           // The promise is kept already.
  | raise(Finding, needed: Percent)  // At that uptime, this part would keep it.
  | no_part_is_enough(Finding)       // Neither this part nor any other could keep it alone.

spec fn saved_by(plan: Plan, position: Int) -> Int {
  require 0 <= position < plan.parts.size

  saved_weight(plan.root(), ids(plan), uptimes(plan), position)
}

// Whether the promise would be kept if just one part's uptime were changed.
spec fn keeps_with(plan: Plan, position: Int, uptime: Steps) -> Bool {
  require 0 <= position < plan.parts.size

  keeps(plan.root(), ids(plan), with_uptime(uptimes(plan), position, uptime), plan.promise.units)
}

pub spec fn is_out_of_reach(plan: Plan) -> Bool {
  every position in 0..plan.parts.size { not keeps_with(plan, position, all_steps) }
}

spec fn saves_most(plan: Plan, best: Finding) -> Bool {
  position = ids(plan).find(best.part.id) else return false
  is_finding_on(plan, best)
    and saved_by(plan, position) > 0
    and every other in 0..plan.parts.size { saved_by(plan, other) <= saved_by(plan, position) }
}

// What each piece of advice tells the architect.
pub spec fn is_sound(plan: Plan, advice: Advice) -> Bool {
  outage = outage_weight(plan.root(), ids(plan), uptimes(plan), [])
  is_kept = keeps(plan.root(), ids(plan), uptimes(plan), plan.promise.units)
  match advice {
    :no_downtime => outage == 0
    :no_part_helps => outage > 0
      and every position in 0..plan.parts.size { saved_by(plan, position) == 0 }
    :could_improve(best) => saves_most(plan, best) and is_kept
    :raise(best, needed) => saves_most(plan, best)
      and not is_kept
      and ids(plan).find(best.part.id) is some(position)
      and every uptime: Steps {
        keeps_with(plan, position, uptime) == (uptime >= needed.units)
      }
    :no_part_is_enough(best) => saves_most(plan, best) and not is_kept and is_out_of_reach(plan)
  }
}

// The first part saves the most, so if it can't keep the promise alone, then no part can.
pub fn advise(
  plan: ProofOnly<Plan>,
  ranking: [Finding],
  downtime: Minutes,
  is_kept: Bool,
) -> Advice {
  proved require is_ranking_of(plan, ranking)
  proved require is_share(
    downtime,
    outage_weight(plan.root(), ids(plan), uptimes(plan), []),
    whole_weight(plan.parts.size),
  )
  proved require is_kept == keeps(plan.root(), ids(plan), uptimes(plan), plan.promise.units)
  claim is_sound(plan, result)

  proof meaning.is_a_chance(plan.root(), ids(plan), uptimes(plan), [])
  prove every position in 0..plan.parts.size {
    ranking.size > 0
      and ids(plan).find(ranking[0].part.id) is some(first)
      and 0 <= saved_by(plan, position) <= saved_by(plan, first)
  } by {
    first_saves_most(plan, ranking, position)
  }

  if downtime == 0 { return :no_downtime }
  best = ranking.first() else return :no_part_helps
  if best.influence.saving == 0 { return :no_part_helps }
  if is_kept { return :could_improve(best) }
  needed = best.influence.needed else return :no_part_is_enough(best)
  :raise(best, percent.from_steps(needed))
}

// Every part has a row, whose rank is no better than the first row's. A rank counts the parts that
// save more, so no part saves more than the first.
proof fn first_saves_most(plan: Plan, ranking: [Finding], position: Int) {
  require is_ranking_of(plan, ranking) and 0 <= position < plan.parts.size
  claim ranking.size > 0 and is_finding_on(plan, ranking[0])
  claim ids(plan).find(ranking[0].part.id) is some(first)
    and 0 <= saved_by(plan, position) <= saved_by(plan, first)

  own = uptimes(plan)
  monotony.better_part_never_hurts(plan.root(), ids(plan), own, position, own[position], all_steps)
  prove ranking.map(finding => finding.part).has(plan.parts[position])
  if ranking.map(finding => finding.part).find(plan.parts[position]) is some(row) {
    prove is_finding_on(plan, ranking[row])
    prove is_finding_on(plan, ranking[0])
    if ids(plan).find(ranking[0].part.id) is some(first) {
      savings = saved_weights(plan.root(), ids(plan), own)
      prove savings[position] == saved_by(plan, position)
        and savings[first] == saved_by(plan, first)
      prove ranking[row].influence.rank == 1 + savings.count(other => other > savings[position])
      prove ranking[0].influence.rank == 1 + savings.count(other => other > savings[first])
      fewer_above(savings, position, first)
    }
  }
}

proof fn fewer_above(savings: [Int], larger: Int, smaller: Int) {
  require 0 <= larger < savings.size and 0 <= smaller < savings.size
  claim if savings[larger] > savings[smaller] {
    savings.count(other => other > savings[larger])
      < savings.count(other => other > savings[smaller])
  }
}

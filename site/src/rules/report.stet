// Gathers the figures for a plan, in the form that the page shows them.
import ./advice { Advice, advise, is_out_of_reach, is_sound }
import ./blocks { Block, Group, Part, Place, blocks_in, places_in, works }
import ./forecast { Influence, is_influence }
import ./meaning { is_share, keeps, outage_weight, whole_weight }
import ./minutes { Minutes, is_text_of_margin, is_text_of_share }
import ./ordering
import ./percent { Percent, Steps }
import ./plan { Plan }

// A part is a single point of failure if it takes the service down while all the others are up.
pub data Finding { part: Part, places: Int, is_single_point: Bool, influence: Influence }

// A plan can have many groups, so a label in the diagram gets less work than the verdict does.
const forks_for_a_label = 1000

pub data Report {
  promise: Percent,
  downtime: Minutes,
  availability: Percent,
  is_kept: Bool,
  ranking: List<Finding>,
  advice: Advice,
  // What the downtime would seem to be if each place failed by itself. It's none if nothing is
  // shared, or if that would be too tangled to work out.
  downtime_unshared: Minutes?,
}

pub type Outlook = ready(Report) | unfinished(Group) | too_tangled

// What the page shows. Whether a plan is too tangled depends on the order of its parts, so one
// that is gets a second try.
pub fn outlook_of(plan: Plan) -> Outlook {
  claim never panics except ["deep recursion", "deep values"]
  claim terminates

  // So whatever is claimed below holds for the page, and no plan loses the answer that it had.
  claim result == of(plan) or (of(plan) == :too_tangled and result == of(ordering.untangled(plan)))

  outlook = of(plan)
  if outlook is :too_tangled { of(ordering.untangled(plan)) } else { outlook }
}

pub fn of(plan: Plan) -> Outlook {
  claim never panics except ["deep recursion", "deep values"]
  claim terminates
  claim if result == :too_tangled { plan.parts.size > forecast.always_untangled }

  // A plan goes without a verdict as unfinished just when it is, and the group named is to blame.
  claim (result is :unfinished(_))
    == any block in blocks_in(plan.root()) { block is :group(group) and cannot_be_judged(group) }
  claim if result is :unfinished(group) {
    cannot_be_judged(group) and blocks_in(plan.root()).has(:group(group))
  }

  claim if result is :ready(report) { is_verdict_on(plan, report) }
  claim if result is :ready(report) { is_ranking_of(plan, report.ranking) }
  claim if result is :ready(report) { is_sound(plan, report.advice) }

  // If the promise is broken, and no perfect part would keep it, the advice says so.
  claim if result is :ready(report) and not report.is_kept and is_out_of_reach(plan) {
    report.advice is :no_part_is_enough(_) | :no_part_helps
  }

  if plan.root().groups().first_where(group => group.is_unfinished()) is some(group) {
    return :unfinished(group)
  }

  found = forecast.of(
    plan.root(),
    plan.parts.map(part => part.id),
    uptimes_of(plan.parts),
    percent.steps(plan.promise),
  ) catch _ {
    return :too_tangled
  }

  ranking = ranked(plan, found.influences)
  :ready(Report {
    promise: plan.promise,
    downtime: found.downtime,
    availability: percent.from_steps(found.availability),
    is_kept: found.is_kept,
    advice: advise(proof_only(plan), ranking, found.downtime, found.is_kept),
    ranking,
    downtime_unshared: downtime_unshared(plan),
  })
}

// The claims read a plan's ids and uptimes for themselves, so that they don't depend on what the
// code hands to the forecast.
pub spec fn ids(plan: Plan) -> [Int] { plan.parts.map(part => part.id) }

pub spec fn uptimes(plan: Plan) -> [Steps] { plan.parts.map(part => Steps(part.uptime.units)) }

spec fn cannot_be_judged(group: Group) -> Bool {
  group.members.size == 0 or (group.rule is :at_least(count) and count > group.members.size)
}

// The headline figures are for the plan's own blocks, uptimes and promise.
spec fn is_verdict_on(plan: Plan, report: Report) -> Bool {
  outage = outage_weight(plan.root(), ids(plan), uptimes(plan), [])
  report.promise == plan.promise
    and is_share(report.downtime, outage, whole_weight(plan.parts.size))
    and report.is_kept == keeps(plan.root(), ids(plan), uptimes(plan), plan.promise.units)
    and report.is_kept == (report.downtime <= report.allowed())
    and every other: Steps {
      keeps(plan.root(), ids(plan), uptimes(plan), other) == (other <= report.availability.units)
    }
}

// The headline's minutes, as they're written, are the nearest hundredths to the plan's exact ones.
pub proof fn headline_is_rounded_fairly(plan: Plan, report: Report) {
  require is_verdict_on(plan, report)

  spec outage = outage_weight(plan.root(), ids(plan), uptimes(plan), [])
  spec whole = whole_weight(plan.parts.size)
  claim is_text_of_share(minutes.show(report.downtime), outage, whole)
  claim is_text_of_margin(
    minutes.show_margin(report.downtime, report.allowed()),
    outage,
    whole,
    report.allowed(),
  )

  meaning.is_a_chance(plan.root(), ids(plan), uptimes(plan), [])
  minutes.shows_the_nearest_hundredth(report.downtime, outage, whole)
  minutes.shows_the_nearest_margin(report.downtime, report.allowed(), outage, whole)
}

// Each part has one row, with its own figures, and the rows are in the order of their ranks.
pub spec fn is_ranking_of(plan: Plan, ranking: [Finding]) -> Bool {
  is_permutation(ranking.map(finding => finding.part), plan.parts)
    and (every finding in ranking { is_finding_on(plan, finding) })
    and every later in 0..ranking.size {
      every earlier in 0..later {
        ranking[earlier].influence.rank <= ranking[later].influence.rank
      }
    }
}

pub spec fn is_finding_on(plan: Plan, finding: Finding) -> Bool {
  part = finding.part
  position = ids(plan).find(part.id) else return false
  part == plan.parts[position]
    and finding.places == places_in(plan.root()).count(place => place.part == part.id)
    and finding.is_single_point
      == not works(plan.root(), ids(plan), plan.parts.map(other => other.id != part.id))
    and is_influence(
      finding.influence,
      plan.root(),
      ids(plan),
      uptimes(plan),
      plan.promise.units,
      position,
    )
}

fn ranked(plan: Plan, influences: [Influence]) -> List<Finding> {
  proved require influences.size == plan.parts.size
  proved require every position, it in influences {
    is_influence(it, plan.root(), ids(plan), uptimes(plan), plan.promise.units, position)
  }

  claim is_ranking_of(plan, result)

  var ranking = List<Finding>()
  for position, part in plan.parts {
    invariant ranking.map(finding => finding.part) == plan.parts[..position]
    invariant every finding in ranking { is_finding_on(plan, finding) }

    prove plan.parts.map(other => not [part.id].has(other.id))
      == plan.parts.map(other => other.id != part.id)
    prove places_in(plan.root()).filter(place => place.part == part.id).size
      == places_in(plan.root()).count(place => place.part == part.id)
    ranking.push(Finding {
      part,
      places: plan.places_of(part.id).size,
      is_single_point: not plan.works_without(plan.root(), [part.id]),
      influence: influences[position],
    })
  }

  ranking.sort_by(finding => finding.influence.rank)
  ranking
}

pub fn Report.allowed(self) -> Minutes { minutes.down_at(@promise) }

// The percentage of a part's own downtime that takes the service down with it, when the service
// would otherwise have worked. Engineers call this the part's Birnbaum importance.
pub fn Finding.reach(self) -> F64 {
  100.0 * F64((@influence.downtime_if_dead - @influence.downtime_if_perfect).units)
    / F64(minutes.month.units)
}

fn uptimes_of(parts: [Part]) -> List<Steps> { parts.map(part => percent.steps(part.uptime)) }

fn downtime_unshared(plan: Plan) -> Minutes? {
  places = plan.root().places()
  if places.size == plan.parts.size { return none }
  apart = uptimes_of(places.map(place => plan.part(place.part)))
  found = forecast.of(unshared(plan.root()), places.map(place => place.id), apart, 0) catch _ {
    return none
  }

  found.downtime
}

// The same block, with a part of its own in each place.
fn unshared(block: Block) -> Block {
  match block {
    :place(place) => :place(Place { id: place.id, part: place.id })
    :group(group) =>
      :group(Group { ..group, members: group.members.map(member => unshared(member)) })
  }
}

// The uptime of each group taken by itself, by the group's id. An unfinished or tangled one has
// none.
pub fn group_uptimes(plan: Plan) -> Map<Int, Percent> {
  var by_group = Map<Int, Percent>()
  for group in plan.root().groups() {
    block: Block = :group(group)
    if block.groups().any(inner => inner.is_unfinished()) { continue }
    used = block.part_ids()
    own = uptimes_of(used.map(id => plan.part(id)))
    by_group[group.id] = percent.from_steps(
      forecast.availability_alone(block, used, own, forks_for_a_label) catch _ { continue }
    )
  }

  by_group
}

pub fn Outlook.finding(self, part: Int) -> read Finding? {
  :ready(report) = self else return none
  report.ranking.first_where(finding => finding.part.id == part)
}

// A part's saving as a percentage of the best part's, for drawing a bar.
pub fn Outlook.bar_length(self, part: Int) -> F64 {
  :ready(report) = self else return 0.0
  saving = (@finding(part) else return 0.0).influence.saving
  (100.0 * F64(saving.units) / F64(max(report.ranking[0].influence.saving.units, 1))).round_to(1)
}

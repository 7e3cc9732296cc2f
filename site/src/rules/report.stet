// Gathers the figures for a plan, in the form that the page shows them.
import ./blocks { Block, Group, Part, Place }
import ./forecast { Influence }
import ./minutes { Minutes }
import ./percent { Percent }
import ./plan { Plan }

// A part is a single point of failure if it takes the service down while all the others are up.
pub data Finding { part: Part, places: Int, is_single_point: Bool, influence: Influence }

// A plan can have many groups, so a label in the diagram gets less work than the verdict does.
const forks_for_a_label = 1000

pub data Report {
  promise: Percent,
  downtime: Minutes,
  availability: Percent,
  is_kept: Bool,
  ranking: List<Finding>,
  // What the downtime would seem to be if each place failed by itself. It's none if nothing is
  // shared.
  downtime_unshared: Minutes?,
}

pub type Outlook = ready(Report) | unfinished(Group) | too_tangled

pub fn of(plan: Plan) -> Outlook {
  if plan.root().groups().first_where(group => group.is_unfinished()) is some(group) {
    return :unfinished(group)
  }

  promise = percent.steps(plan.promise)
  found = forecast.of(
    plan.root(),
    plan.parts.map(part => part.id),
    uptimes_of(plan.parts),
    promise,
  ) catch _ {
    return :too_tangled
  }

  var ranking = List.filled_by(plan.parts.size, position => {
    part = plan.parts[position]
    Finding {
      part,
      places: plan.places_of(part.id).size,
      is_single_point: not plan.works_without(plan.root(), [part.id]),
      influence: found.influences[position],
    }
  })

  ranking.sort_by(finding => finding.influence.rank)

  :ready(Report {
    promise: plan.promise,
    downtime: found.downtime,
    availability: percent.from_steps(found.availability),
    is_kept: found.is_kept,
    ranking,
    downtime_unshared: downtime_unshared(plan),
  })
}

pub fn Report.allowed(self) -> Minutes { minutes.down_at(@promise) }

// The percentage of a part's own downtime that takes the service down with it, when the service
// would otherwise have worked. Engineers call this the part's Birnbaum importance.
pub fn Finding.reach(self) -> F64 {
  100.0 * F64((@influence.downtime_if_dead - @influence.downtime_if_perfect).units)
    / F64(minutes.month.units)
}

fn uptimes_of(parts: [Part]) -> List<percent.Steps> {
  parts.map(part => percent.steps(part.uptime))
}

fn downtime_unshared(plan: Plan) -> Minutes? {
  places = plan.root().places()
  if places.size == plan.parts.size { return none }
  uptimes = uptimes_of(places.map(place => plan.part(place.part)))
  found = forecast.of(unshared(plan.root()), places.map(place => place.id), uptimes, 0) catch _ {
    return none
  }

  found.downtime
}

// The same block, with a part of its own in each place.
fn unshared(block: Block) -> Block {
  match block {
    :place(place) => :place(Place { id: place.id, part: place.id })
    :group(group) =>
      :group(Group { ..group, members: group.members.map(member => unshared(member)) })
  }
}

// The uptime of each group taken by itself, by the group's id. An unfinished or tangled one has
// none.
pub fn group_uptimes(plan: Plan) -> Map<Int, Percent> {
  var uptimes = Map<Int, Percent>()
  for group in plan.root().groups() {
    block: Block = :group(group)
    if block.groups().any(inner => inner.is_unfinished()) { continue }
    ids = block.part_ids()
    own = uptimes_of(ids.map(id => plan.part(id)))
    uptimes[group.id] = percent.from_steps(
      forecast.availability_alone(block, ids, own, forks_for_a_label) catch _ { continue }
    )
  }

  uptimes
}

pub fn Outlook.finding(self, part: Int) -> read Finding? {
  :ready(report) = self else return none
  report.ranking.first_where(finding => finding.part.id == part)
}

// A part's saving as a percentage of the best part's, for drawing a bar.
pub fn Outlook.bar_length(self, part: Int) -> F64 {
  :ready(report) = self else return 0.0
  saving = (@finding(part) else return 0.0).influence.saving
  (100.0 * F64(saving.units) / F64(max(report.ranking[0].influence.saving.units, 1))).round_to(1)
}

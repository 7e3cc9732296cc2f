// Short ways to write blocks in tests. The rules that they're for don't look at a block's own id.
import ./blocks { Block, Group, Part, Place, Rule }
import ./minutes { Minutes }
import ./offers { Offer }
import ./percent { Percent, Steps }
import ./plan { Draft, Plan }
import ./price { Price }

pub fn part(id: Int) -> Block { :place(Place { id: 0, part: id }) }

pub fn group(rule: Rule, take members: List<Block>) -> Block {
  :group(Group { id: 0, name: "", rule, members })
}

// A plan that needs all of `members`, with its blocks numbered in reading order. Part 0 is named
// "P0", and has the first uptime.
pub fn plan_of(members: [Block], uptimes: [Percent], promise: Percent = 99.9) -> Plan {
  var last_id = 0
  blocks = members.map(member => numbered(member, edit last_id))
  parts = List.filled_by(uptimes.size, id => Part { id, name: "P{id}", uptime: uptimes[id] })
  Draft {
    promise,
    parts,
    service: Group { id: 0, name: "", rule: :all, members: blocks },
  }.checked()
}

// A team's plan, whose service has just these parts. Their names may look alike, as a file's can.
pub fn team(
  parts: [(Text, Percent)],
  name: Str = "Team",
  rule: Rule = :all,
  promise: Percent = 99.9,
) -> Plan {
  places = List.filled_by(parts.size, id => part(id))
  var draft = plan_of(places, parts.map(it => it.1), promise: promise).draft()
  (draft.service.name, draft.service.rule) = (name, rule)
  for at, (part_name, _) in parts { draft.parts[at].name = part_name }
  draft.checked()
}

fn numbered(block: Block, edit last_id: Int) -> Block {
  last_id += 1
  id = last_id
  match block {
    :place(place) => :place(Place { ..place, id })
    :group(it) =>
      :group(Group { ..it, id, members: it.members.map(member => numbered(member, edit last_id)) })
  }
}

// With only five parts, a generated service shares some of them more often than not.
pub const few_parts = [0, 1, 2, 3, 4]

pub type Few = Int where 0 <= it <= 4
pub type Shape = part(Few) | all(List<Shape>) | one(List<Shape>) | at_least(Few, List<Shape>)

pub fn block_of(shape: Shape) -> Block {
  match shape {
    :part(id) => part(id)
    :all(members) => group(:all, members.map(member => block_of(member)))
    :one(members) => group(:one, members.map(member => block_of(member)))
    :at_least(count, members) => group(:at_least(count), members.map(member => block_of(member)))
  }
}

// The shape cut down to one that a plan can hold, with no group left unfinished.
pub fn finished(shape: Shape, levels: Int = 3) -> Shape {
  match shape {
    :part(id) => :part(id)
    :all(members) => :all(finished_members(members, levels))
    :one(members) => :one(finished_members(members, levels))
    :at_least(count, members) => {
      kept = finished_members(members, levels)
      :at_least(Few(count % kept.size + 1), kept)
    }
  }
}

fn finished_members(members: [Shape], levels: Int) -> List<Shape> {
  if members.is_empty() or levels == 1 { return [:part(levels), :part(members.size % 5)] }
  members[..min(members.size, 4)].map(member => finished(member, levels: levels - 1))
}

// The plain meaning of a shape, where each bit of `up_bits` says whether one part is up.
pub fn shape_works(shape: Shape, up_bits: Int) -> Bool {
  match shape {
    :part(id) => (up_bits >> id) & 1 == 1
    :all(members) => members.all(member => shape_works(member, up_bits))
    :one(members) => members.any(member => shape_works(member, up_bits))
    :at_least(count, members) => members.count(member => shape_works(member, up_bits)) >= count
  }
}

// A service that can't be settled until a second look at each of its first `count` parts.
pub fn tangle(count: Int) -> Block {
  firsts = group(:one, List.filled_by(count, id => part(id)))
  pairs = List.filled_by(count, id => group(:all, [part(id), part(count + id)]))
  group(:all, [firsts, group(:one, pairs)])
}

// 56 parts, which vote in each of 7 rows and again in each of 8 columns. No order untangles that.
pub fn grid() -> List<Block> {
  rows = List.filled_by(7, row => group(:at_least(4), List.filled_by(8, at => part(8 * row + at))))
  columns =
    List.filled_by(8, at => group(:at_least(4), List.filled_by(7, row => part(8 * row + at))))
  [group(:all, rows), group(:all, columns)]
}

// The chance of an outage, from a list of all 32 combinations, as a weight out of 10^30.
pub fn listed_outage(shape: Shape, uptimes: [Steps]) -> i128 {
  var total = i128(0)
  for up_bits in 0..32 {
    if shape_works(shape, up_bits) { continue }
    var weight = i128(1)
    for id, uptime in uptimes {
      weight *= if (up_bits >> id) & 1 == 1 { uptime } else { 1_000_000 - uptime }
    }

    total += weight
  }

  total
}

// The weight of 0.0001%, out of the 10^30 that `listed_outage` counts in.
pub const listed_step: i128 = 1_000_000_000_000_000_000_000_000

// The downtime for such a weight, rounded up.
pub fn listed_minutes(weight: i128) -> Minutes {
  Minutes.units(Int((weight * 432 + listed_step - 1) / listed_step))
}

// The plan with these offers added, each as a part's id, an uptime and a price.
pub fn with_offers(plan: Plan, quotes: [(Int, Percent, Int)]) -> Plan {
  var draft = plan.draft()
  for (id, uptime, price) in quotes {
    draft.offers.push(Offer { id: draft.offers.size, part: id, uptime, price: Price(price) })
  }

  draft.checked()
}

// Each registry has a main and a backup, in the data centers that `hosts` gives for its position.
// Those are the first parts, at 99.9%. Then come each main, at 99.5%, and its backup, at 99%.
// `uptimes` takes the place of those figures.
pub fn registries(
  count: Int,
  centers: Int,
  hosts: fn(Int) -> (Int, Int),
  uptimes: List<Percent>? = none,
) -> Plan {
  members = List.filled_by(count, at => group(:one, [
    group(:all, [part(centers + 2 * at), part(hosts(at).0)]),
    group(:all, [part(centers + 2 * at + 1), part(hosts(at).1)]),
  ]))
  servers = List<Percent>.filled_by(2 * count, at => if at % 2 == 0 { 99.5 } else { 99 })
  plan_of(members, uptimes else (List<Percent>.filled(centers, 99.9) + servers))
}

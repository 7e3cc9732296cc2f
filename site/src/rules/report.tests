import big { Integer }
import ./edits { Entry }
import ./examples { Example }
import ./helpers {
  Shape, block_of, finished, grid, group, listed_outage, listed_step, part, plan_of, shape_works,
  tangle,
}

fn report_of(plan: Plan) -> Report {
  :ready(report) = outlook_of(plan) else panic("the plan should have a report")
  report
}

test "the largest number of parts is worked out exactly" {
  // By symmetry, 30 of 59 fair coins come up heads just half the time. One more coin halves that.
  vote = group(:at_least(30), List.filled_by(59, id => part(id)))
  report = report_of(plan_of([vote, part(59)], List<Percent>.filled(60, 50)))
  expect report.availability == 25 and report.downtime == 32_400
  expect report.ranking[0].part.id == 59 and report.ranking[0].influence.saving == 10_800
  expect report.ranking[1..].all(
    finding => finding.influence.rank == 2 and not finding.is_single_point
  )
}

test "a group of 59 parts still gets its own uptime in the diagram" {
  vote = group(:at_least(30), List.filled_by(59, id => part(id)))
  expect group_uptimes(plan_of([vote], List<Percent>.filled(59, 50))).get(1) == 50
}

test "a plan that's too tangled gets no figure at all" {
  expect of(plan_of([tangle(16)], List<Percent>.filled(32, 99))) == :too_tangled
  expect outlook_of(plan_of(grid(), List<Percent>.filled(56, 99))) == :too_tangled
}

// A plan of `helpers.registries`, in which no two parts have the same uptime.
data Hosting { centers: Int, hosts: List<(Int, Int)> }

fn Hosting.uptime(self, id: Int) -> Steps {
  Steps(if id < @centers { 999_900 - 137 * id } else { 999_000 - 211 * id })
}

fn Hosting.plan(self) -> Plan {
  chances = List.filled_by(@centers + 2 * @hosts.size, id => percent.from_steps(@uptime(id)))
  helpers.registries(@hosts.size, @centers, at => @hosts[at], uptimes: chances)
}

// Once it's known which data centers are up, the registries are independent. This adds up those
// cases exactly, with one part made perfect if `perfect` names it.
fn Hosting.downtime(self, perfect: Int? = none) -> Minutes {
  chances = List.filled_by(@centers + 2 * @hosts.size, id => if id == perfect {
    1_000_000
  } else {
    Int(@uptime(id))
  })

  var working = Integer.from_int(0)
  for up_bits in 0..(1 << @centers) {
    is_up = List.filled_by(@centers, id => (up_bits >> id) & 1 == 1)
    var weight = Integer.from_int(1)
    for id, up in is_up {
      weight = weight.mul_int(if up { chances[id] } else { 1_000_000 - chances[id] })
    }

    for at, (main, backup) in @hosts {
      main_down = 1_000_000 - if is_up[main] { chances[@centers + 2 * at] } else { 0 }
      backup_down = 1_000_000 - if is_up[backup] { chances[@centers + 2 * at + 1] } else { 0 }
      weight = weight.mul_int(1_000_000_000_000 - main_down * backup_down)
    }

    working = working.add(weight)
  }

  whole = Integer.from_int(1_000_000).pow(chances.size)
  up_units = working.mul_int(432_000_000).div_rem_floor(whole)?.quotient.to_int()
  Minutes.units(432_000_000 - (up_units else panic("it's a share of a month")))
}

fn expect_exact_report(hosting: Hosting) {
  plan = hosting.plan()
  report = report_of(plan)
  expect report.downtime == hosting.downtime()
  for finding in [report.ranking[0], report.ranking[report.ranking.size - 1]] {
    expect finding.influence.downtime_if_perfect == hosting.downtime(perfect: finding.part.id)
  }

  expect report.downtime_unshared is not none
  expect group_uptimes(plan).size >= 3 * hosting.hosts.size
}

type Spread = ring | paired | one_backup_center | every_pair

fn spread(kind: Spread, registries: Int, centers: Int) -> Hosting {
  hosts = List.filled_by(registries, at => match kind {
    :ring => (at % centers, (at + 1) % centers)
    :paired => (at % (centers / 2), centers / 2 + at % (centers / 2))
    :one_backup_center => (at % (centers - 1), centers - 1)
    :every_pair => (at % centers, (at + 1 + at / centers) % centers)
  })

  Hosting { centers, hosts }
}

test "20 registries with backups, in 8 shared data centers, are worked out exactly" {
  set_time_limit(120s)
  expect_exact_report(spread(each(Spread.ring, :paired, :one_backup_center, :every_pair), 20, 8))
}

type Center = Int where 0 <= it < 8

test "so they are wherever each main and backup is hosted" (hosts: [(Center, Center); 20]) {
  set_time_limit(120s)
  expect_exact_report(Hosting {
    centers: 8,
    hosts: hosts.map(((main, backup)) => (Int(main), Int(backup))),
  })
}

type FullCenter = Int where 0 <= it < 12

test "24 registries in 12 data centers are worked out exactly, however they're spread" {
  set_time_limit(120s)
  hosting = spread(each(Spread.ring, :paired, :one_backup_center, :every_pair), 24, 12)
  expect report_of(hosting.plan()).downtime == hosting.downtime()
}

test "they get figures wherever each main and backup is hosted" (
  hosts: [(FullCenter, FullCenter); 24],
) {
  set_time_limit(120s)
  hosting = Hosting { centers: 12, hosts: hosts.map(((main, backup)) => (Int(main), Int(backup))) }
  expect report_of(hosting.plan()).ranking.size >= 49
}

// Five of nine must work, and one of those is the next such vote.
fn nested_votes(level: Int, position: Int) -> Block {
  own = List.filled_by(8, at => part(8 * level + at))
  inner = if level < 6 { nested_votes(level + 1, position) } else { part(56) }
  group(:at_least(5), own[..position] + [inner] + own[position..])
}

test "votes that are nested to the limit are worked out, wherever the inner one stands" {
  set_time_limit(120s)

  // By symmetry, a majority of nine fair coins is another fair coin.
  plan = plan_of([nested_votes(0, each(0..9))], List<Percent>.filled(57, 50))
  expect report_of(plan).downtime == 21_600
}

test "a full plan that's too tangled as it's listed gets the same answer as once it's in order" {
  set_time_limit(120s)
  scattered = spread(:one_backup_center, 24, 12)
  expect of(scattered.plan()) == :too_tangled
  expect_exact_report(scattered)
  expect_exact_report(Hosting { ..scattered, hosts: scattered.hosts.sorted() })
}

test "no figure depends on the order of the parts" (shapes: [Shape; 2], chances: [Steps; 5]) {
  plan = plan_of(shapes.map(shape => block_of(finished(shape))), chances.map(percent.from_steps))
  (listed, ordered) = (report_of(plan), report_of(ordering.untangled(plan)))
  expect Report { ..ordered, ranking: listed.ranking, advice: listed.advice } == listed
  expect ordered.ranking.sorted_by(it => it.part.id) == listed.ranking.sorted_by(it => it.part.id)
}

test "counting a part twice in a line would look worse than the truth" {
  once = edits.apply(Example.blank.plan(), :add_part(0, Entry { name: "DNS", uptime: 90 }))
  twice = edits.apply(once, :add_part(0, Entry { name: "DNS", uptime: 90 }))
  expect report_of(once).downtime_unshared is none
  expect report_of(twice).downtime == 4320 and report_of(twice).downtime_unshared == 8208
}

test "an empty group among alternatives doesn't pass for a perfect backup" {
  with_group = edits.apply(Example.false_backup.plan(), :add_group(1))
  unfinished = edits.apply(with_group, :set_rule(8, :all))
  expect of(unfinished) is :unfinished(Group { id: 8, .. })
  expect group_uptimes(unfinished).keys() == [2, 5]
}

// The shapes of the groups in a shape, in reading order.
fn groups_of(shape: Shape) -> List<Shape> {
  match shape {
    :part(_) => []
    :all(members) | :one(members) | :at_least(_, members) =>
      [shape] + members.flat_map(member => groups_of(member))
  }
}

// The chance that a shape works if each place fails by itself, as a textbook would work it out.
fn chance_apart(shape: Shape, uptimes: [Steps]) -> F64 {
  (needed, members): (Int, List<Shape>) = match shape {
    :part(id) => return F64(uptimes[id]) / 1_000_000.0
    :all(members) => (members.size, members)
    :one(members) => (1, members)
    :at_least(count, members) => (count, members)
  }

  var exactly: List<F64> = [1.0]
  for member in members {
    up = chance_apart(member, uptimes)
    exactly = List.filled_by(
      exactly.size + 1,
      count => (exactly.get(count) else 0.0) * (1.0 - up) + (exactly.get(count - 1) else 0.0) * up,
    )
  }

  exactly[needed..].sum()
}

test "the figures that aren't proved agree with plain ways to work them out" (
  shapes: [Shape; 2],
  chances: [Steps; 5],
) {
  members = shapes.map(shape => finished(shape))
  service = Shape.all(members)
  plan = plan_of(members.map(block_of), chances.map(percent.from_steps))
  report = report_of(plan)

  // A group's label is its own uptime, rounded down.
  labels = group_uptimes(plan)
  expect plan.root().groups().map(it => labels.get(it.id)?.units) == groups_of(service)
    .map(shape => Int.of((1_000_000 * listed_step - listed_outage(shape, chances)) / listed_step))

  // Reach comes from two figures that were each rounded to a 432-millionth of the month.
  for finding in report.ranking {
    var dead = copy chances, perfect = copy chances
    (dead[finding.part.id], perfect[finding.part.id]) = (0, 1_000_000)
    difference = listed_outage(service, dead) - listed_outage(service, perfect)
    expect (finding.reach() - F64(difference) / 1e28).abs() < 100.0 / 431_000_000.0
    expect finding.is_single_point == not shape_works(service, 31 - (1 << finding.part.id))
  }

  expect (report.downtime_unshared is none) == plan.shared_parts().is_empty()
  if report.downtime_unshared is some(rounded_up) {
    excess = F64(rounded_up.units) - 432_000_000.0 * (1.0 - chance_apart(service, chances))
    expect -0.001 < excess < 1.001
  }
}

import ./edits { Entry }
import ./examples { Example }
import ./helpers { group, part, plan_of, tangle }

fn report_of(plan: Plan) -> Report {
  :ready(report) = of(plan) else panic("the plan should have a report")
  report
}

test "the largest number of parts is worked out exactly" {
  // By symmetry, 30 of 59 fair coins come up heads just half the time. One more coin halves that.
  vote = group(:at_least(30), List.filled_by(59, id => part(id)))
  report = report_of(plan_of([vote, part(59)], List<Percent>.filled(60, 50)))
  expect report.availability == 25 and report.downtime == 32_400
  expect report.ranking[0].part.id == 59 and report.ranking[0].influence.saving == 10_800
  expect report.ranking[1..].all(
    finding => finding.influence.rank == 2 and not finding.is_single_point
  )
}

test "a plan that's too tangled gets no figure at all" {
  expect of(plan_of([tangle(16)], List<Percent>.filled(32, 99))) == :too_tangled
}

test "counting a part twice in a line would look worse than the truth" {
  once = edits.apply(Example.blank.plan(), :add_part(0, Entry { name: "DNS", uptime: 90 }))
  twice = edits.apply(once, :add_part(0, Entry { name: "DNS", uptime: 90 }))
  expect report_of(once).downtime_unshared is none
  expect report_of(twice).downtime == 4320 and report_of(twice).downtime_unshared == 8208
}

test "an empty group among alternatives doesn't pass for a perfect backup" {
  with_group = edits.apply(Example.false_backup.plan(), :add_group(1))
  unfinished = edits.apply(with_group, :set_rule(8, :all))
  expect of(unfinished) is :unfinished(Group { id: 8, .. })
  expect group_uptimes(unfinished).keys() == [2, 5]
}

import ./helpers { Few, team }

type Pick = Int where 0 <= it <= 9

test "the parts that differ are named with just those uptimes, and the rest up to five" (
  drawn: List<(Pick, Few)>,
) {
  // I have the first eight of the ten names, at 0%. Each of theirs is spelled in its own way.
  picks = [(Pick(9), Few(0))] + drawn[..min(drawn.size, 40)]
  mine = team(List.filled_by(8, at => ("DC-{at}", Percent(0))))
  theirs = team(List.filled_by(picks.size, at => {
    ("DC{"\u{200b}".repeat(at)}{" ".repeat(at % 2)}-{picks[at].0}", percent.from_steps(picks[at].1))
  }))

  shared = Set.of(picks.map(it => Int(it.0)).filter(id => id < 8))
  var differing = List<(Int, List<Int>)>(), agreeing = List<(Int, List<Int>)>()
  for id in shared {
    var figures = List<Int>()
    for figure in Set.of(picks.filter(it => it.0 == id and it.1 > 0).map(it => it.1)) {
      figures.push(figure)
    }

    if figures.is_empty() { agreeing.push((id, [])) } else { differing.push((id, figures)) }
  }

  count = max(differing.size, min(shared.size, 5))
  told = between(theirs, mine)
  expect told.named.map(it => (it.part.id, it.set_aside.map(uptime => uptime.units)))
    == (differing + agreeing)[..count]
  expect told.others == shared.size - count
}

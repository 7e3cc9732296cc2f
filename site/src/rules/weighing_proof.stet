// The definitions and lemmas that weighing.stet's proofs use.
part of weighing

// The weight of the paths from `node` that end in an outage.
spec fn outage_from(diagram: Decisions, node: Int, uptimes: [Steps]) -> Int {
  match diagram {
    :end(verdicts) => if verdicts.get(node) == true { 0 } else { 1 }
    :layer(forks, rest) => {
      uptime = uptimes.first() else return 0
      blend(
        uptime,
        outage_from(rest, next_node(forks, node, true), uptimes[1..]),
        outage_from(rest, next_node(forks, node, false), uptimes[1..]),
      )
    }
  }
}

// The weight of an outage, where `arrivals` has the weight of the paths to each node of the top
// layer.
spec fn outage_after(diagram: Decisions, arrivals: [Integer], uptimes: [Steps]) -> Int {
  last = arrivals.last() else return 0
  node = arrivals.size - 1
  outage_after(diagram, arrivals[..node], uptimes)
    + last.value() * outage_from(diagram, node, uptimes)
}

// The same, if the top layer's part is known to be in this state.
spec fn outage_through(
  forks: [Fork],
  rest: Decisions,
  state: Bool,
  arrivals: [Integer],
  uptimes: [Steps],
) -> Int {
  last = arrivals.last() else return 0
  node = arrivals.size - 1
  outage_through(forks, rest, state, arrivals[..node], uptimes)
    + last.value() * outage_from(rest, next_node(forks, node, state), uptimes)
}

proof fn one_arrival_changed(
  diagram: Decisions,
  before: [Integer],
  after: [Integer],
  node: Int,
  uptimes: [Steps],
) {
  require before.size == after.size and 0 <= node < before.size
  require every other in 0..before.size { other == node or before[other] == after[other] }
  claim outage_after(diagram, after, uptimes)
    == outage_after(diagram, before, uptimes)
      + (after[node].value() - before[node].value()) * outage_from(diagram, node, uptimes)

  last = before.size - 1
  if node < last {
    one_arrival_changed(diagram, before[..last], after[..last], node, uptimes)
  }
}

proof fn splits_at_top(forks: List<Fork>, rest: Decisions, arrivals: [Integer], uptimes: [Steps]) {
  require uptimes.size > 0
  claim outage_after(:layer(forks, rest), arrivals, uptimes) == blend(
    uptimes[0],
    outage_through(forks, rest, true, arrivals, uptimes[1..]),
    outage_through(forks, rest, false, arrivals, uptimes[1..]),
  )

  if arrivals.size > 0 {
    splits_at_top(forks, rest, arrivals[..arrivals.size - 1], uptimes)
  }
}

// Weighing a diagram's paths comes to the same as weighing every combination of its parts.
proof fn weighs_every_combination(
  service: Block,
  parts: [Int],
  uptimes: [Steps],
  diagram: Decisions,
  node: Int,
  known: [Bool],
) {
  require depth(diagram) == uptimes.size - known.size and uptimes.size <= Size.max_items()
  require every is_up: List<Bool> {
    if is_up.size == uptimes.size and known.is_prefix_of(is_up) {
      follow(diagram, node, known.size, is_up) == works(service, parts, is_up)
    }
  }

  claim outage_from(diagram, node, uptimes[known.size..])
    == outage_weight(service, parts, uptimes, known)

  if diagram is :layer(forks, rest) {
    weighs_every_combination(
      service,
      parts,
      uptimes,
      rest,
      next_node(forks, node, true),
      known + [true],
    )
    weighs_every_combination(
      service,
      parts,
      uptimes,
      rest,
      next_node(forks, node, false),
      known + [false],
    )
  }
}

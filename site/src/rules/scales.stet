// Weighs one service at thousands of different uptimes, for little more work than a hundred. The
// diagram is cut in two, and each half is weighed just once for each set of its own parts' uptimes.
// Six offers in each half make 4,096 sets of offers, but only 64 weighings of either half.
part of weighing

pub type Scales {
  pub readonly service: Block,
  pub readonly parts: List<Int>,
  diagram: Decisions,
  cut: Size,  // How many parts are in the upper half.
  lower_half: Decisions,
  // By the uptimes of a half's parts, the weight of the paths to each node at the cut, and the
  // weight of an outage from it.
  arrivals: Map<List<Steps>, List<Integer>> = Map(),
  outages: Map<List<Steps>, List<Integer>> = Map(),
}
  claim is_diagram_of(@diagram, @service, @parts)
  claim @cut <= @parts.size and @lower_half == below(@diagram, @cut)
  claim every uptimes, weights in @arrivals { are_arrivals(weights, @diagram, uptimes) }
  claim every uptimes, weights in @outages { are_outages(weights, @lower_half, uptimes) }

spec fn is_diagram_of(diagram: Decisions, service: Block, parts: [Int]) -> Bool {
  depth(diagram) == parts.size
    and diagram.width() == 1
    and is_joined_up(diagram)
    and every is_up: List<Bool> {
      if is_up.size == parts.size { follow(diagram, 0, 0, is_up) == works(service, parts, is_up) }
    }
}

// Whether these are the weights of the paths through the top layers, at those layers' uptimes.
spec fn are_arrivals(weights: [Integer], diagram: Decisions, uptimes: [Steps]) -> Bool {
  weights.size == below(diagram, uptimes.size).width() and every others: List<Steps> {
    if uptimes.size + others.size <= Size.max_items() {
      outage_after(below(diagram, uptimes.size), weights, others)
        == outage_from(diagram, 0, uptimes + others)
    }
  }
}

spec fn are_outages(weights: [Integer], diagram: Decisions, uptimes: [Steps]) -> Bool {
  weights.size == diagram.width()
    and every node, weight in weights { weight.value() == outage_from(diagram, node, uptimes) }
}

// Where the cut is changes the time that's taken, and no weight.
pub fn Scales.new(service: Block, parts: [Int], cut: Size) -> Scales {
  require cut <= parts.size
  claim if most_forks(parts.size) <= decisions.max_forks { succeeds }
  claim if succeeds { result.service == service and result.parts == parts }

  diagram = decisions.of(service, parts)
  Scales { service, parts, lower_half: below(diagram, cut), diagram, cut }
}

pub fn Scales.outage(edit self, uptimes: [Steps]) -> Integer {
  require uptimes.size == @parts.size
  claim result.value() == outage_weight(@service, @parts, uptimes, [])
  claim @service == old @service and @parts == old @parts

  upper: List<Steps> = copy uptimes[..@cut]
  lower: List<Steps> = copy uptimes[@cut..]
  if not @arrivals.has(upper) {
    @arrivals[upper] = descend(@diagram, [Integer.from_int(1)], upper)
  }

  if not @outages.has(lower) { @outages[lower] = ascend(@lower_half, lower) }
  proof weighs_every_combination(@service, @parts, uptimes, @diagram, 0, [])
  meet(@arrivals[upper], @outages[lower], proof_only(@lower_half), proof_only(lower))
}

// What's left of a diagram without its top layers.
fn below(diagram: Decisions, layers: Size) -> Decisions {
  claim if layers <= depth(diagram) { depth(result) == depth(diagram) - layers }
  claim if is_joined_up(diagram) { is_joined_up(result) }

  if layers > 0 and diagram is :layer(_, rest) { below(rest, layers - 1) } else { diagram }
}

// Carries the weight of the paths down through a layer for each uptime.
fn descend(diagram: Decisions, arrivals: [Integer], uptimes: [Steps]) -> List<Integer> {
  proved require uptimes.size <= depth(diagram)
  proved require is_joined_up(diagram) and arrivals.size == diagram.width()
  claim result.size == below(diagram, uptimes.size).width()
  claim every others: List<Steps> {
    if uptimes.size + others.size <= Size.max_items() {
      outage_after(below(diagram, uptimes.size), result, others)
        == outage_after(diagram, arrivals, uptimes + others)
    }
  }

  uptime = uptimes.first() else return arrivals
  :layer(forks, rest) = diagram else panic("there's a layer for each uptime")
  next = pass_down(forks, rest, arrivals, uptime)
  reached = descend(rest, next, uptimes[1..])
  prove every others: List<Steps> {
    if uptimes.size + others.size <= Size.max_items() {
      outage_after(below(diagram, uptimes.size), reached, others)
        == outage_after(diagram, arrivals, uptimes + others)
    }
  } by {
    splits_at_top(forks, rest, arrivals, uptimes + others)
  }

  reached
}

// The weight of an outage from each node of the top layer.
fn ascend(diagram: Decisions, uptimes: [Steps]) -> List<Integer> {
  proved require depth(diagram) == uptimes.size and is_joined_up(diagram)
  claim are_outages(result, diagram, uptimes)

  match diagram {
    :end(verdicts) => verdicts.map(is_up => Integer.from_int(if is_up { 0 } else { 1 }))
    :layer(forks, rest) => {
      outages = ascend(rest, uptimes[1..])
      forks.map(fork => blended(uptimes[0], outages[fork.if_up], outages[fork.if_down]))
    }
  }
}

// The weight of an outage over all the paths through the cut.
fn meet(
  arrivals: [Integer],
  outages: [Integer],
  lower_half: ProofOnly<Decisions>,
  uptimes: ProofOnly<List<Steps>>,
) -> Integer {
  proved require arrivals.size == outages.size and are_outages(outages, lower_half, uptimes)
  claim result.value() == outage_after(lower_half, arrivals, uptimes)

  var total = Integer.from_int(0)
  for node, weight in arrivals { total = total.add(weight.mul(outages[node])) }
  total
}

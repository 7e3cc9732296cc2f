// Works out the exact chance of an outage from a decision diagram, in whole numbers of any size.
import big { Integer }
import ./blocks { Block, works }
import ./decisions { Decisions, Fork, depth, follow, is_joined_up, most_forks, next_node }
import ./meaning { outage_weight, whole_weight, with_uptime }
import ./percent { Steps, all_steps }

part scales
part weighing_proof

// How an outage depends on one part: the weight of the other parts' combinations that take the
// service down while this one is up, and while it's down.
pub data Dependence { if_up: Integer, if_down: Integer }

// The weight of an outage, for a part with this uptime.
pub spec fn blend(uptime: Int, if_up: Int, if_down: Int) -> Int {
  uptime * if_up + (all_steps - uptime) * if_down
}

fn blended(uptime: Steps, if_up: Integer, if_down: Integer) -> Integer {
  claim result.value() == blend(uptime, if_up.value(), if_down.value())

  if_up.mul_int(uptime).add(if_down.mul_int(all_steps - uptime))
}

// The chance of an outage is `outage` out of `whole`. There's a dependence for each part.
pub data Weights { outage: Integer, whole: Integer, dependences: List<Dependence> }

// Weighs an outage of the service, and how it depends on each part.
pub fn weigh(
  service: Block,
  parts: [Int],
  uptimes: [Steps],
  fork_limit: Int = decisions.max_forks,
) -> Weights {
  require parts.size == uptimes.size
  claim if most_forks(parts.size) <= fork_limit { succeeds }
  claim if succeeds {
    result.outage.value() == outage_weight(service, parts, uptimes, [])
  }

  claim if succeeds { result.whole.value() == whole_weight(parts.size) }
  claim if succeeds { result.dependences.size == parts.size }
  claim if succeeds {
    every position, it in result.dependences {
      every uptime: Steps {
        outage_weight(service, parts, with_uptime(uptimes, position, uptime), [])
          == blend(uptime, it.if_up.value(), it.if_down.value())
      }
    }
  }

  diagram = decisions.of(service, parts, fork_limit: fork_limit)
  start = [Integer.from_int(1)]
  Sweep { outages, dependences } = sweep(diagram, start, uptimes)
  proof weighs_every_combination(service, parts, uptimes, diagram, 0, [])
  prove every position, it in dependences {
    every uptime: Steps {
      outage_weight(service, parts, with_uptime(uptimes, position, uptime), [])
        == blend(uptime, it.if_up.value(), it.if_down.value())
    }
  } by {
    weighs_every_combination(service, parts, with_uptime(uptimes, position, uptime), diagram, 0, [])
  }

  Weights { outage: outages[0], whole: whole_of(parts.size), dependences }
}

pub fn whole_of(part_count: Size) -> Integer {
  claim result.value() == whole_weight(part_count)

  var whole = Integer.from_int(1)
  for count in 0..part_count {
    invariant whole.value() == whole_weight(count)

    whole = whole.mul_int(all_steps)
  }

  whole
}

data Sweep { outages: List<Integer>, dependences: List<Dependence> }

// On the way down, this carries the weight of the paths to each node, and on the way back, the
// weight of an outage from it. Where they meet is all that's needed to know about that layer's
// part.
fn sweep(diagram: Decisions, arrivals: [Integer], uptimes: [Steps]) -> Sweep {
  proved require depth(diagram) == uptimes.size
  proved require is_joined_up(diagram) and arrivals.size == diagram.width()
  claim result.outages.size == diagram.width()
  claim every node, outage in result.outages {
    outage.value() == outage_from(diagram, node, uptimes)
  }

  claim result.dependences.size == uptimes.size
  claim every position, it in result.dependences {
    every uptime: Steps {
      outage_after(diagram, arrivals, with_uptime(uptimes, position, uptime))
        == blend(uptime, it.if_up.value(), it.if_down.value())
    }
  }

  match diagram {
    :end(verdicts) => Sweep {
      outages: verdicts.map(is_up => Integer.from_int(if is_up { 0 } else { 1 })),
      dependences: [],
    }
    :layer(forks, rest) => {
      below = sweep(rest, pass_down(forks, rest, arrivals, uptimes[0]), uptimes[1..])
      dependence = Dependence {
        if_up: join(
          forks,
          true,
          arrivals,
          below.outages,
          proof_only(rest),
          proof_only(uptimes[1..]),
        ),
        if_down: join(
          forks,
          false,
          arrivals,
          below.outages,
          proof_only(rest),
          proof_only(uptimes[1..]),
        ),
      }

      dependences = [dependence] + below.dependences
      prove every position, it in dependences {
        every uptime: Steps {
          outage_after(diagram, arrivals, with_uptime(uptimes, position, uptime))
            == blend(uptime, it.if_up.value(), it.if_down.value())
        }
      } by {
        splits_at_top(forks, rest, arrivals, with_uptime(uptimes, position, uptime))
      }

      outages = forks.map(
        fork => blended(uptimes[0], below.outages[fork.if_up], below.outages[fork.if_down])
      )
      Sweep { outages, dependences }
    }
  }
}

// The weight of the paths to each node of the next layer.
fn pass_down(forks: [Fork], rest: Decisions, arrivals: [Integer], uptime: Steps) -> List<Integer> {
  proved require arrivals.size == forks.size
  proved require every fork in forks { fork.if_up < rest.width() and fork.if_down < rest.width() }
  claim result.size == rest.width()
  claim every uptimes: List<Steps> {
    outage_after(rest, result, uptimes) == blend(
      uptime,
      outage_through(forks, rest, true, arrivals, uptimes),
      outage_through(forks, rest, false, arrivals, uptimes),
    )
  }

  var next = List.filled(rest.width(), Integer.from_int(0))
  for node, weight in arrivals {
    invariant every uptimes: List<Steps> {
      outage_after(rest, next, uptimes) == blend(
        uptime,
        outage_through(forks, rest, true, arrivals[..node], uptimes),
        outage_through(forks, rest, false, arrivals[..node], uptimes),
      )
    }

    arrive(edit next, forks[node].if_up, weight.mul_int(uptime))
    arrive(edit next, forks[node].if_down, weight.mul_int(all_steps - uptime))
  }

  next
}

fn arrive(edit arrivals: List<Integer>, node: Size, weight: Integer) {
  proved require node < arrivals.size
  claim arrivals.size == old arrivals.size
  claim every diagram: Decisions {
    every uptimes: List<Steps> {
      outage_after(diagram, arrivals, uptimes)
        == outage_after(diagram, old arrivals, uptimes)
          + weight.value() * outage_from(diagram, node, uptimes)
    }
  }

  spec before = arrivals
  arrivals[node] = arrivals[node].add(weight)
  prove every diagram: Decisions {
    every uptimes: List<Steps> {
      outage_after(diagram, arrivals, uptimes)
        == outage_after(diagram, before, uptimes)
          + weight.value() * outage_from(diagram, node, uptimes)
    }
  } by {
    one_arrival_changed(diagram, before, arrivals, node, uptimes)
  }
}

// The weight of an outage over the paths on which this layer's part is in `state`.
fn join(
  forks: [Fork],
  state: Bool,
  arrivals: [Integer],
  outages: [Integer],
  rest: ProofOnly<Decisions>,
  uptimes: ProofOnly<List<Steps>>,
) -> Integer {
  proved require arrivals.size == forks.size
  proved require every fork in forks { fork.if_up < outages.size and fork.if_down < outages.size }
  proved require every node, outage in outages {
    outage.value() == outage_from(rest, node, uptimes)
  }

  claim result.value() == outage_through(forks, rest, state, arrivals, uptimes)

  var total = Integer.from_int(0)
  for node, weight in arrivals {
    total =
      total.add(weight.mul(outages[if state { forks[node].if_up } else { forks[node].if_down }]))
  }

  total
}

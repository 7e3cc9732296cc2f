// A decision diagram asks about each part once, in order, and ends knowing whether the service
// works. Paths that leave the same condition are joined, so it's usually far smaller than a list of
// every combination of parts.
import ./blocks { Block, works }
import ./condition { Condition, holds, waits_for }

// A diagram this large takes most of a second to build and weigh.
pub const max_forks = 20_000

// Where to go in the next layer, by the state of this layer's part.
pub data Fork { if_up: Size, if_down: Size }

// There's a layer for each part. The end says, for each way to arrive, whether the service works.
pub type Decisions = layer(List<Fork>, Decisions) | end(List<Bool>)

// The diagram would have too many forks. That takes much sharing, or deeply nested votes.
pub data TooTangled {}

// How many nodes the top layer has.
pub fn Decisions.width(self) -> Size {
  match self {
    :layer(forks, _) => forks.size
    :end(verdicts) => verdicts.size
  }
}

pub spec fn depth(decisions: Decisions) -> Int {
  claim result >= 0

  if decisions is :layer(_, rest) { 1 + depth(rest) } else { 0 }
}

// Whether every fork leads to nodes that are there.
pub spec fn is_joined_up(decisions: Decisions) -> Bool {
  :layer(forks, rest) = decisions else return true
  is_joined_up(rest)
    and every fork in forks { fork.if_up < rest.width() and fork.if_down < rest.width() }
}

// The forks that it would take to ask about `count` parts if no paths were ever joined.
pub spec fn most_forks(count: Int) -> Int {
  claim result >= 0

  if count <= 0 { 0 } else { 1 + 2 * most_forks(count - 1) }
}

pub spec fn next_node(forks: [Fork], node: Int, is_up: Bool) -> Int {
  fork = forks.get(node) else return 0
  if is_up { fork.if_up } else { fork.if_down }
}

// Follows the diagram to its end, from `node` in the layer of the part at `position`.
pub spec fn follow(decisions: Decisions, node: Int, position: Int, is_up: [Bool]) -> Bool {
  match decisions {
    :end(verdicts) => verdicts.get(node) == true
    :layer(forks, rest) =>
      follow(rest, next_node(forks, node, is_up.get(position) == true), position + 1, is_up)
  }
}

// The diagram for a block, which starts at node 0.
pub fn of(block: Block, parts: [Int], fork_limit: Int = max_forks) -> Decisions {
  claim if most_forks(parts.size) <= fork_limit { succeeds }
  claim if succeeds {
    depth(result) == parts.size and result.width() == 1 and is_joined_up(result)
  }

  claim if succeeds {
    every is_up: List<Bool> {
      if is_up.size == parts.size { follow(result, 0, 0, is_up) == works(block, parts, is_up) }
    }
  }

  build([condition.of(block, parts)], 0, parts.size, fork_limit)
}

// Builds the layers for the parts from `position` on, starting with a node for each condition.
fn build(conditions: [Condition], position: Size, part_count: Size, forks_left: Int) -> Decisions
    fails TooTangled {
  proved require position <= part_count
  proved require every it in conditions { waits_for(it, position, part_count) }
  claim if conditions.size * most_forks(part_count - position) <= forks_left { succeeds }
  claim if succeeds { depth(result) == part_count - position }
  claim if succeeds { result.width() == conditions.size and is_joined_up(result) }
  claim if succeeds {
    every is_up: List<Bool> {
      if is_up.size == part_count {
        every node, it in conditions { follow(result, node, position, is_up) == holds(it, is_up) }
      }
    }
  }

  if position == part_count { return :end(conditions.map(it => verdict(it))) }
  if conditions.size > forks_left { fail TooTangled {} }

  (forks, next) = split(conditions, position)
  :layer(forks, build(next, position + 1, part_count, forks_left - forks.size))
}

// Whether `after` is what's left of `before`, once the state of the part at `position` is known.
spec fn is_left(after: Condition?, before: Condition, position: Int, state: Bool) -> Bool {
  after is some(left) and every is_up: List<Bool> {
    if is_up.get(position) == state { holds(left, is_up) == holds(before, is_up) }
  }
}

// Asks about one part. Returns a fork for each condition, and the conditions that they lead to.
fn split(conditions: [Condition], position: Size) -> (List<Fork>, List<Condition>) {
  claim result.0.size == conditions.size and result.1.size <= 2 * conditions.size
  claim every to: Size {
    if every it in conditions { waits_for(it, position, to) } {
      every it in result.1 { waits_for(it, position + 1, to) }
    }
  }

  claim every node, fork in result.0 {
    is_left(result.1.get(fork.if_up), conditions[node], position, true)
      and is_left(result.1.get(fork.if_down), conditions[node], position, false)
  }

  var forks = List<Fork>(), next = Nodes {}
  for at, it in conditions {
    invariant forks.size == at and next.conditions.size <= 2 * at

    if_up = next.add(it.given(position, true))
    if_down = next.add(it.given(position, false))
    forks.push(Fork { if_up, if_down })
  }

  (forks, next.conditions)
}

fn verdict(settled: Condition) -> Bool {
  proved require settled == condition.met or settled == condition.lost
  claim every is_up: List<Bool> { result == holds(settled, is_up) }

  if settled == condition.met { return true }
  if settled == condition.lost { return false }
  panic("a condition is settled once every part is known")
}

// The nodes of one layer, with each condition once.
type Nodes { conditions: List<Condition> = [], index: Map<Condition, Size> = Map() }
  claim every it, node in @index { @conditions.get(node) == it }

fn Nodes.add(edit self, take it: Condition) -> Size {
  claim @conditions.get(result) == it
  claim @conditions == old @conditions or @conditions == old @conditions + [it]

  if @index.get(it) is some(node) { return node }
  @index[it] = @conditions.size
  @conditions.push(it)
  @conditions.size - 1
}

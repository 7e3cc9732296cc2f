import ./helpers { Shape, block_of, few_parts, group, part, shape_works, tangle }

fn decide(decisions: Decisions, node: Size, is_up: [Bool]) -> Bool {
  match decisions {
    :end(verdicts) => verdicts[node]
    :layer(forks, rest) =>
      decide(rest, if is_up[0] { forks[node].if_up } else { forks[node].if_down }, is_up[1..])
  }
}

fn widths(decisions: Decisions) -> List<Int> {
  :layer(forks, rest) = decisions else return []
  [Int(forks.size)] + widths(rest)
}

test "blocks and their diagrams agree with the plain meaning of all, one and at least" (
  shape: Shape,
) {
  block = block_of(shape)
  decisions = of(block, few_parts)
  for up_bits in 0..32 {
    is_up = few_parts.map(id => (up_bits >> id) & 1 == 1)
    expect block.is_working(few_parts, is_up) == shape_works(shape, up_bits)
    expect decide(decisions, 0, is_up) == shape_works(shape, up_bits)
  }
}

test "paths that leave the same condition are joined" {
  expect widths(of(group(:all, few_parts.map(part)), few_parts)) == [1, 2, 2, 2, 2]
  expect widths(of(group(:at_least(3), few_parts.map(part)), few_parts)) == [1, 2, 3, 4, 3]
}

test "a service that's too tangled is refused" {
  expect of(tangle(16), List.filled_by(32, id => id)) fails TooTangled {}
}

test "a diagram may have as many forks as the limit, and no more" {
  vote = group(:at_least(3), few_parts.map(part))
  expect widths(of(vote, few_parts, fork_limit: 13)).sum() == 13
  expect of(vote, few_parts, fork_limit: 12) fails TooTangled {}
}

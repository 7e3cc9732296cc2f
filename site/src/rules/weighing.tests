import ./helpers { Shape, block_of, few_parts, group, listed_outage, part }

// The chance of an outage in millionths, where each part is up nine tenths of the time.
fn outage_of(service: Block, parts: [Int]) -> Int {
  weights = weigh(service, parts, parts.map(_ => 900_000))
  division = weights.outage.mul_int(1_000_000).div_rem_floor(weights.whole) else panic("no whole")
  expect division.remainder.is_zero()
  division.quotient.to_int() else panic("a chance is at most 1")
}

test "all, one and two of three have their textbook chances" {
  three = [part(0), part(1), part(2)]
  expect outage_of(group(:all, three), [0, 1, 2]) == 271_000
  expect outage_of(group(:one, three), [0, 1, 2]) == 1_000
  expect outage_of(group(:at_least(2), three), [0, 1, 2]) == 28_000
}

test "a part is no backup for itself, and no worse for being needed twice" {
  expect outage_of(group(:one, [part(0), part(0)]), [0]) == 100_000
  expect outage_of(group(:all, [part(0), part(0)]), [0]) == 100_000
}

test "backups that share a data center go down with it" {
  sites = [group(:all, [part(0), part(2)]), group(:all, [part(1), part(2)])]
  expect outage_of(group(:one, sites), [0, 1, 2]) == 109_000
}

test "the weight is that of a list of every combination" (shape: Shape, uptimes: [Steps; 5]) {
  weights = weigh(block_of(shape), few_parts, uptimes)
  expect weights.outage.to_i128() == listed_outage(shape, uptimes)
}

type Cut = Int where 0 <= it <= 5

test "scales give that weight too, wherever they're cut, and whatever they've weighed before" (
  shape: Shape,
  low: [Steps; 5],
  high: [Steps; 5],
  cut: Cut,
) {
  var scales = Scales(block_of(shape), few_parts, cut)
  for high_bits in 0..32 {
    uptimes = List.filled_by(5, id => if (high_bits >> id) & 1 == 1 { high[id] } else { low[id] })
    expect scales.outage(uptimes).to_i128() == listed_outage(shape, uptimes)
  }
}

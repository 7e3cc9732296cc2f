// What the page says about a service: its downtime, whether it keeps its promise, and what each
// part could do about that.
import big { Integer }
import ./blocks { Block }
import ./decisions
import ./meaning { is_share, keeps, outage_weight, saved_weight, whole_weight, with_uptime }
import ./minutes { Minutes, month }
import ./monotony
import ./percent { Percent, Steps, all_steps }
import ./weighing { Dependence, blend }

// Whatever their blocks, this many parts are never too tangled.
pub const always_untangled = 14

pub data Influence {
  rank: Int,
  saving: Minutes,  // What a month's downtime would fall by if the part never failed.
  downtime_if_perfect: Minutes,
  downtime_if_dead: Minutes,
  needed: Steps?,  // The least uptime that keeps the promise, or none if even 100% doesn't.
}

// There's an influence for each part, in the order of the parts.
pub data Forecast {
  downtime: Minutes,
  availability: Steps,
  is_kept: Bool,
  influences: List<Influence>,
}

pub fn of(service: Block, parts: [Int], uptimes: [Steps], promise: Steps) -> Forecast {
  require parts.size == uptimes.size
  claim never panics except ["deep recursion", "deep values"]
  claim terminates
  claim if parts.size <= always_untangled { succeeds }
  spec whole = whole_weight(parts.size)
  claim if succeeds {
    is_share(result.downtime, outage_weight(service, parts, uptimes, []), whole)
  }

  claim if succeeds { result.is_kept == keeps(service, parts, uptimes, promise) }

  // The minutes never contradict the verdict, however they were rounded.
  claim if succeeds {
    result.is_kept == (result.downtime.units * all_steps <= (all_steps - promise) * month.units)
  }

  // The availability is the most that could be promised.
  claim if succeeds {
    every other: Steps {
      keeps(service, parts, uptimes, other) == (other <= result.availability)
    }
  }

  claim if succeeds { result.influences.size == parts.size }
  claim if succeeds {
    every position, it in result.influences {
      is_influence(it, service, parts, uptimes, promise, position)
    }
  }

  // One part is ranked above another just when making it perfect would save more.
  claim if succeeds {
    every first, a in result.influences {
      every second, b in result.influences {
        (a.rank < b.rank)
          == (saved_weight(service, parts, uptimes, first)
            > saved_weight(service, parts, uptimes, second))
      }
    }
  }

  // Even if no paths were joined, 14 parts would take 16,383 forks.
  prove if parts.size <= always_untangled {
    decisions.most_forks(parts.size) <= decisions.max_forks
  }

  proof meaning.is_a_chance(service, parts, uptimes, [])
  weights = weighing.weigh(service, parts, uptimes)
  savings = weights.dependences.map(it => weights.outage.sub(it.if_up.mul_int(all_steps)))
  prove every position, saving in savings {
    saving.value() == saved_weight(service, parts, uptimes, position)
  }

  prove savings.map(it => it.value()) == saved_weights(service, parts, uptimes)
  ranks = ranks_of(savings)
  var influences = List<Influence>()
  for position, it in weights.dependences {
    invariant influences.size == position
    invariant every earlier, done in influences {
      done.rank == ranks[earlier] and is_influence(done, service, parts, uptimes, promise, earlier)
    }

    proof monotony.better_part_never_hurts(service, parts, uptimes, position, 0, all_steps)
    proof meaning.is_a_chance(service, parts, with_uptime(uptimes, position, 0), [])
    proof meaning.is_a_chance(service, parts, with_uptime(uptimes, position, all_steps), [])
    prove with_uptime(uptimes, position, uptimes[position]) == uptimes
    proof monotony.better_part_never_hurts(
      service,
      parts,
      uptimes,
      position,
      uptimes[position],
      all_steps,
    )
    influences.push(Influence {
      rank: ranks[position],
      saving: share(savings[position], weights.whole),
      downtime_if_perfect: share(it.if_up.mul_int(all_steps), weights.whole),
      downtime_if_dead: share(it.if_down.mul_int(all_steps), weights.whole),
      needed: solve(it, weights.whole, promise),
    })
  }

  availability = availability_of(weights.outage, weights.whole)
  Forecast {
    downtime: share(weights.outage, weights.whole),
    availability,
    is_kept: promise <= availability,
    influences,
  }
}

// The most that a block could promise by itself, for much less work than a whole forecast.
pub fn availability_alone(block: Block, parts: [Int], uptimes: [Steps], fork_limit: Int) -> Steps {
  require parts.size == uptimes.size
  claim if succeeds {
    every promise: Steps { keeps(block, parts, uptimes, promise) == (promise <= result) }
  }

  proof meaning.is_a_chance(block, parts, uptimes, [])
  weights = weighing.weigh(block, parts, uptimes, fork_limit: fork_limit)
  availability_of(weights.outage, weights.whole)
}

// The figures for the part at `position`. Its rank is one more than the number that would save
// more.
pub spec fn is_influence(
  it: Influence,
  service: Block,
  parts: [Int],
  uptimes: [Steps],
  promise: Steps,
  position: Int,
) -> Bool {
  require 0 <= position < uptimes.size

  whole = whole_weight(parts.size)
  saved = saved_weight(service, parts, uptimes, position)
  it.rank == 1 + saved_weights(service, parts, uptimes).count(other => other > saved)
    and is_share(it.saving, saved, whole)
    and is_share(
      it.downtime_if_perfect,
      outage_weight(service, parts, with_uptime(uptimes, position, all_steps), []),
      whole,
    )
    and is_share(
      it.downtime_if_dead,
      outage_weight(service, parts, with_uptime(uptimes, position, 0), []),
      whole,
    )
    and every uptime: Steps {
      keeps(service, parts, with_uptime(uptimes, position, uptime), promise)
        == (it.needed is some(needed) and uptime >= needed)
    }
}

pub spec fn saved_weights(service: Block, parts: [Int], uptimes: [Steps]) -> [Int] {
  range_list(0, uptimes.size).map(position => saved_weight(service, parts, uptimes, position))
}

// The largest saving is ranked 1, and equal savings share a rank.
fn ranks_of(savings: [Integer]) -> List<Int> {
  claim result.size == savings.size
  claim every position, saving in savings {
    result[position] == 1 + savings.map(it => it.value()).count(other => other > saving.value())
  }

  claim every a in 0..savings.size {
    every b in 0..savings.size {
      (result[a] < result[b]) == (savings[a].value() > savings[b].value())
    }
  }

  savings.map(saving => 1 + savings.count(other => other.compare(saving) > 0))
}

// The least uptime at which one part keeps the promise. An outage's weight falls in a straight line
// as that uptime rises, so this finds where the line crosses what the promise allows.
fn solve(part: Dependence, whole: Integer, promise: Steps) -> Steps? {
  proved require part.if_up.value() <= part.if_down.value()
  claim every uptime: Steps {
    (blend(uptime, part.if_up.value(), part.if_down.value()) * all_steps
        <= (all_steps - promise) * whole.value())
      == (result is some(needed) and uptime >= needed)
  }

  allowed = whole.mul_int(all_steps - promise)
  excess = part.if_down.mul_int(all_steps * all_steps).sub(allowed)
  slope = part.if_down.sub(part.if_up).mul_int(all_steps)
  if excess.sign() <= 0 { return 0 }
  if excess.compare(slope.mul_int(all_steps)) > 0 { return none }
  Steps(divide_up(excess, slope))
}

pub fn availability_of(outage: Integer, whole: Integer) -> Steps {
  proved require whole.value() > 0 and 0 <= outage.value() <= whole.value()
  claim every promise: Steps {
    (outage.value() * all_steps <= (all_steps - promise) * whole.value()) == (promise <= result)
  }

  Steps(all_steps - divide_up(outage.mul_int(all_steps), whole))
}

pub fn share(weight: Integer, whole: Integer) -> Minutes {
  proved require whole.value() > 0 and 0 <= weight.value() <= whole.value()
  claim is_share(result, weight.value(), whole.value())

  Minutes.units(divide_up(weight.mul_int(month.units), whole))
}

fn divide_up(number: Integer, divisor: Integer) -> Int {
  proved require divisor.value() > 0 and 0 <= number.value() <= month.units * divisor.value()
  claim (result - 1) * divisor.value() < number.value() <= result * divisor.value()

  division = number.neg().div_rem_floor(divisor) else panic("the divisor is positive")
  division.quotient.neg().to_int() else panic("no share is more than the whole")
}

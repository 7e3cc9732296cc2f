// Improving a part can't make the service worse. Without that, "the uptime that a part needs"
// wouldn't be a lower limit.
import ./blocks { Block, works }
import ./meaning { outage_weight, with_uptime }
import ./percent { Steps, all_steps }

pub proof fn better_part_never_hurts(
  service: Block,
  parts: [Int],
  uptimes: [Steps],
  position: Int,
  worse: Steps,
  better: Steps,
) {
  require 0 <= position < uptimes.size and worse <= better
  claim outage_weight(service, parts, with_uptime(uptimes, position, better), [])
    <= outage_weight(service, parts, with_uptime(uptimes, position, worse), [])

  less_outage(
    service,
    parts,
    with_uptime(uptimes, position, worse),
    with_uptime(uptimes, position, better),
    [],
    [],
  )
}

// Whether every part that's up in `fewer` is up in `more` too.
spec fn has_more_up(more: [Bool], fewer: [Bool]) -> Bool {
  more.size == fewer.size and every position, is_up in fewer { more[position] or not is_up }
}

proof fn still_works(block: Block, parts: [Int], fewer: [Bool], more: [Bool]) {
  require has_more_up(more, fewer)
  claim if works(block, parts, fewer) { works(block, parts, more) }

  if block is :group(group) {
    prove every member in group.members {
      if works(member, parts, fewer) { works(member, parts, more) }
    } by {
      still_works(member, parts, fewer, more)
    }
  }
}

pub proof fn less_outage(
  service: Block,
  parts: [Int],
  worse: [Steps],
  better: [Steps],
  fewer: [Bool],
  more: [Bool],
) {
  require has_more_up(more, fewer) and worse.size == better.size
  require every position, uptime in worse { uptime <= better[position] }
  decreases worse.size - fewer.size
  claim outage_weight(service, parts, better, more) <= outage_weight(service, parts, worse, fewer)

  if fewer.size >= worse.size {
    still_works(service, parts, fewer, more)
  } else {
    less_outage(service, parts, worse, better, fewer + [true], more + [true])
    less_outage(service, parts, worse, better, fewer + [false], more + [false])
    less_outage(service, parts, worse, better, fewer + [false], more + [true])
  }
}

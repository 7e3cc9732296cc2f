// What the page's figures mean. These definitions go through every combination of parts that are up
// and down, which is far too slow to run. They're here for the real code to be proved against.
import ./blocks { Block, works }
import ./minutes { Minutes, month }
import ./percent { Steps, all_steps }

// The chance that the service is down, as a weight out of `whole_weight(uptimes.size)`. Parts fail
// independently, so a combination weighs the product of its parts' chances. `known` has the states
// of the first few parts, and is empty at the start.
pub spec fn outage_weight(service: Block, parts: [Int], uptimes: [Steps], known: [Bool]) -> Int {
  decreases uptimes.size - known.size

  if known.size >= uptimes.size {
    return if works(service, parts, known) { 0 } else { 1 }
  }

  uptime = uptimes[known.size]
  uptime * outage_weight(service, parts, uptimes, known + [true])
    + (all_steps - uptime) * outage_weight(service, parts, uptimes, known + [false])
}

// The weight of all the combinations of `count` parts together.
pub spec fn whole_weight(count: Int) -> Int {
  claim result > 0

  if count <= 0 { 1 } else { all_steps * whole_weight(count - 1) }
}

// No service is down for less than none of the month, or more than all of it.
pub proof fn is_a_chance(service: Block, parts: [Int], uptimes: [Steps], known: [Bool]) {
  decreases uptimes.size - known.size
  claim 0
    <= outage_weight(service, parts, uptimes, known)
    <= whole_weight(uptimes.size - known.size)

  if known.size < uptimes.size {
    is_a_chance(service, parts, uptimes, known + [true])
    is_a_chance(service, parts, uptimes, known + [false])
  }
}

// The same uptimes, but for one part's.
pub spec fn with_uptime(uptimes: [Steps], position: Int, uptime: Steps) -> [Steps] {
  require 0 <= position < uptimes.size

  uptimes[..position] + [uptime] + uptimes[position + 1..]
}

// Whether the service's availability is at least the promise, with nothing rounded.
pub spec fn keeps(service: Block, parts: [Int], uptimes: [Steps], promise: Steps) -> Bool {
  outage_weight(service, parts, uptimes, []) * all_steps
    <= (all_steps - promise) * whole_weight(parts.size)
}

// The weight of the outages that wouldn't happen if one part never failed.
pub spec fn saved_weight(service: Block, parts: [Int], uptimes: [Steps], position: Int) -> Int {
  require 0 <= position < uptimes.size

  outage_weight(service, parts, uptimes, [])
    - outage_weight(service, parts, with_uptime(uptimes, position, all_steps), [])
}

// Whether `minutes` is this share of a month, rounded up to its last decimal.
pub spec fn is_share(minutes: Minutes, weight: Int, whole: Int) -> Bool {
  (minutes.units - 1) * whole < weight * month.units <= minutes.units * whole
}

// What the page's figures mean. These definitions go through every combination of parts that are up
// and down, which is far too slow to run. They're here for the real code to be proved against.
import ./blocks { Block, works }
import ./percent { Steps, all_steps }

// The chance that the service is down, as a weight out of `whole_weight(uptimes.size)`. Parts fail
// independently, so a combination weighs the product of its parts' chances. `known` has the states
// of the first few parts, and is empty at the start.
pub spec fn outage_weight(service: Block, parts: [Int], uptimes: [Steps], known: [Bool]) -> Int {
  decreases uptimes.size - known.size

  if known.size >= uptimes.size {
    return if works(service, parts, known) { 0 } else { 1 }
  }

  uptime = uptimes[known.size]
  uptime * outage_weight(service, parts, uptimes, known + [true])
    + (all_steps - uptime) * outage_weight(service, parts, uptimes, known + [false])
}

// The weight of all the combinations of `count` parts together.
pub spec fn whole_weight(count: Int) -> Int {
  claim result > 0

  if count <= 0 { 1 } else { all_steps * whole_weight(count - 1) }
}

// The same uptimes, but for one part's.
pub spec fn with_uptime(uptimes: [Steps], position: Int, uptime: Steps) -> [Steps] {
  require 0 <= position < uptimes.size

  uptimes[..position] + [uptime] + uptimes[position + 1..]
}

// Which parts another team's plan shares with this one, for the notice that follows adding it.
import ./blocks { Part }
import ./percent { Percent }
import ./plan { Plan }

// A part of mine that their plan has too, and the uptimes other than mine that they give it. There
// can be several, if they spell its name in several ways.
pub data Overlap { part: Part, set_aside: List<Percent> }

pub fn Overlap.is_disputed(self) -> Bool { not @set_aside.is_empty() }

// What to say of the parts that we share: those to name, and how many others there are.
pub data Sharing { named: List<Overlap>, others: Int }

// Once this many parts are named, those that we agree on are only counted.
const enough_names = 5

// Those that we disagree on come first.
pub fn between(theirs: Plan, mine: Plan) -> Sharing {
  // No uptime of theirs is set aside without being given beside my part.
  claim every their in theirs.parts { is_told(their, mine, result.named) }
  claim has_no_part_twice(result.named)

  shared = overlaps(theirs, mine)
  (disputed, agreed) =
    (shared.filter(it => it.is_disputed()), shared.filter(it => not it.is_disputed()))
  room = min(max(enough_names - disputed.size, 0), agreed.size)
  Sharing { named: disputed + agreed[..room], others: agreed.size - room }
}

fn overlaps(theirs: Plan, mine: Plan) -> List<Overlap> {
  claim every their in theirs.parts { is_told(their, mine, result) }
  claim has_no_part_twice(result)

  var found = List<Overlap>()
  for their in theirs.parts {
    part = mine.part_named(their.name) else continue
    at = found.find_where(it => it.part == part) else found.size
    if at == found.size { found.push(Overlap { part, set_aside: [] }) }
    if their.uptime != part.uptime and not found[at].set_aside.has(their.uptime) {
      found[at].set_aside.push(their.uptime)
    }
  }

  found
}

// If their part is one of mine, at another uptime, whether that uptime is listed with it.
spec fn is_told(their: Part, mine: Plan, listed: [Overlap]) -> Bool {
  if mine.part_named(their.name) is some(own) and own.uptime != their.uptime {
    any overlap in listed { overlap.part == own and overlap.set_aside.has(their.uptime) }
  } else {
    true
  }
}

spec fn has_no_part_twice(listed: [Overlap]) -> Bool {
  every first, a in listed {
    every second, b in listed { first == second or a.part != b.part }
  }
}

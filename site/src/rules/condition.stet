// What still has to be true for a service to work, once the state of some parts is known. It has no
// names or ids, so two situations that leave the same thing to ask compare equal.
import ./blocks { Block, works }

// A part is known by its position in the list of parts.
pub type Condition = part(Int) | at_least(Int, List<Condition>)

pub const met: Condition = :at_least(0, [])
pub const lost: Condition = :at_least(1, [])

pub spec fn holds(condition: Condition, is_up: [Bool]) -> Bool {
  match condition {
    :part(position) => is_up.get(position) == true
    :at_least(needed, members) => members.count(member => holds(member, is_up)) >= needed
  }
}

spec fn holding(members: [Condition], is_up: [Bool]) -> Int {
  members.count(member => holds(member, is_up))
}

// Whether the condition is settled, or else is only waiting for the parts at positions `from..to`.
pub spec fn waits_for(condition: Condition, from: Int, to: Int) -> Bool {
  condition == met or condition == lost or is_open(condition, from, to)
}

pub spec fn is_open(condition: Condition, from: Int, to: Int) -> Bool {
  claim if result { from < to }

  match condition {
    :part(position) => from <= position < to
    :at_least(_, members) => members.size > 0
      and every member in members { is_open(member, from, to) }
  }
}

// The condition for `block` to work, before anything is known.
pub fn of(block: Block, parts: [Int]) -> Condition {
  claim every is_up: List<Bool> { holds(result, is_up) == works(block, parts, is_up) }
  claim waits_for(result, 0, parts.size)

  match block {
    :place(place) => :part(parts.find(place.part) else return lost)
    :group(group) => {
      var members = List<Condition>()
      for member in group.members { members.push(of(member, parts)) }

      at_least(group.needed(), members)
    }
  }
}

// What's left of the condition once the part at `position` is known to be up, or down.
pub fn Condition.given(self, position: Size, state: Bool) -> Condition {
  claim every is_up: List<Bool> {
    if is_up.get(position) == state { holds(result, is_up) == holds(self, is_up) }
  }

  claim every to: Size {
    if waits_for(self, position, to) { waits_for(result, position + 1, to) }
  }

  match self {
    :part(other) if other != position => :part(other)
    :part(_) => if state { met } else { lost }
    :at_least(needed, members) => {
      var left = List<Condition>()
      for member in members { left.push(member.given(position, state)) }

      at_least(needed, left)
    }
  }
}

// Leaves out the members that are settled, and settles the whole if that's enough to.
fn at_least(needed: Int, members: [Condition]) -> Condition {
  claim every is_up: List<Bool> { holds(result, is_up) == (holding(members, is_up) >= needed) }
  claim every from: Int {
    every to: Size {
      if every member in members { waits_for(member, from, to) } { waits_for(result, from, to) }
    }
  }

  var open = List<Condition>(), met_count = 0
  for at, member in members {
    invariant every is_up: List<Bool> {
      met_count + holding(open, is_up) == holding(members[..at], is_up)
    }

    if member == met { met_count += 1 } else if member != lost { open.push(member) }
  }

  if met_count >= needed { return met }
  if needed - met_count > open.size { return lost }
  if open.size == 1 { return open[0] }
  :at_least(needed - met_count, open)
}

// What joining.stet's claims mean.
part of joining

// Whether `after` is `before` with a whole copy of their plan, as the last member of the group with
// this id.
pub spec fn is_added(after: Plan, before: Plan, id: Int, theirs: Plan) -> Bool {
  opaque
  any added: Addition {
    is_whole(added, theirs, before) and is_joined(after, before, id, added)
  }
}

// Whether the part is one of theirs, under a name and an id that weren't in use.
pub spec fn is_brought(part: Part, before: Plan, theirs: Plan) -> Bool {
  opaque
  is_unused(part.name, before, part.id)
    and (every was in before.parts { was.id != part.id })
    and any their in theirs.parts { part == Part { ..their, id: part.id } }
}

// Whether `after` has all that's in `before` and in the addition, and nothing else.
spec fn is_joined(after: Plan, before: Plan, id: Int, added: Addition) -> Bool {
  has_group(before.root(), id)
    and has_gained(after.root(), before.root(), id, added.service)
    and (every part in before.parts + added.parts { after.parts.has(part) })
    and (every part in after.parts { before.parts.has(part) or added.parts.has(part) })
    and after.offers == before.offers + added.offers
}

// Whether the addition has every block, part and offer of theirs, in order, and nothing else.
spec fn is_whole(added: Addition, theirs: Plan, mine: Plan) -> Bool {
  added.parts.size == theirs.parts.size
    and (every at, part in added.parts { stands_for(part, theirs.parts[at], mine) })
    and is_copy(added.service, theirs.root(), added.parts, theirs.parts)
    and added.offers.size == theirs.offers.size
    and every at, offer in added.offers {
      offer == Offer { ..theirs.offers[at], id: offer.id, part: offer.part }
        and corresponds(offer.part, theirs.offers[at].part, added.parts, theirs.parts)
    }
}

// A part is mine if its name looks like one that I have. Any other keeps its name and its uptime.
spec fn stands_for(part: Part, original: Part, mine: Plan) -> Bool {
  if mine.part_named(original.name) is some(own) { return part == own }
  part == Part { ..original, id: part.id } and every own in mine.parts {
    own.id != part.id and likeness(own.name) != likeness(part.name)
  }
}

// Whether two blocks differ only in their ids.
spec fn is_copy(block: Block, original: Block, parts: [Part], originals: [Part]) -> Bool {
  match original {
    :place(was) => block is :place(place) and corresponds(place.part, was.part, parts, originals)
    :group(was) => block is :group(group)
      and (group.name, group.rule, group.members.size) == (was.name, was.rule, was.members.size)
      and every at, member in was.members { is_copy(group.members[at], member, parts, originals) }
  }
}

spec fn corresponds(id: Int, original: Int, parts: [Part], originals: [Part]) -> Bool {
  any at, part in parts { part.id == id and originals.get(at)?.id == original }
}

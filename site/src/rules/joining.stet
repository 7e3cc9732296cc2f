// What another team's plan brings to this one. Each plan numbers its own blocks, parts and offers,
// so theirs get new ids, and a part is known only by its name.
import ./blocks { Block, Group, Part, Place, blocks_in, places_in }
import ./numbering { free_ids }
import ./offers { Offer }
import ./plan { Plan, likeness }

// Their plan under its new ids. `parts` has what each of their parts becomes, in their order.
pub data Addition { service: Block, parts: List<Part>, offers: List<Offer> }

// Whether the addition has every block, part and offer of theirs, in order, and nothing else.
pub spec fn is_whole(added: Addition, theirs: Plan, mine: Plan) -> Bool {
  added.parts.size == theirs.parts.size
    and (every at, part in added.parts { stands_for(part, theirs.parts[at], mine) })
    and is_copy(added.service, theirs.root(), added.parts, theirs.parts)
    and added.offers.size == theirs.offers.size
    and every at, offer in added.offers {
      offer == Offer { ..theirs.offers[at], id: offer.id, part: offer.part }
        and corresponds(offer.part, theirs.offers[at].part, added.parts, theirs.parts)
    }
}

// A part is mine if its name looks like one that I have. Any other keeps its name and its uptime.
pub spec fn stands_for(part: Part, original: Part, mine: Plan) -> Bool {
  if mine.part_named(original.name) is some(own) { return part == own }
  part == Part { ..original, id: part.id } and every own in mine.parts {
    own.id != part.id and likeness(own.name) != likeness(part.name)
  }
}

// Whether two blocks differ only in their ids.
pub spec fn is_copy(block: Block, original: Block, parts: [Part], originals: [Part]) -> Bool {
  match original {
    :place(was) => block is :place(place) and corresponds(place.part, was.part, parts, originals)
    :group(was) => block is :group(group)
      and (group.name, group.rule, group.members.size) == (was.name, was.rule, was.members.size)
      and every at, member in was.members { is_copy(group.members[at], member, parts, originals) }
  }
}

spec fn corresponds(id: Int, original: Int, parts: [Part], originals: [Part]) -> Bool {
  any at, part in parts { part.id == id and originals.get(at)?.id == original }
}

spec fn has_places_for(block: Block, original: Block, parts: [Part], originals: [Part]) -> Bool {
  every was in places_in(original) {
    any place in places_in(block) { corresponds(place.part, was.part, parts, originals) }
  }
}

proof fn copies_every_place(block: Block, original: Block, parts: [Part], originals: [Part]) {
  require is_copy(block, original, parts, originals)
  claim has_places_for(block, original, parts, originals)

  if original is :group(was) and block is :group(group) {
    prove every at, member in was.members {
      has_places_for(group.members[at], member, parts, originals)
    } by {
      copies_every_place(group.members[at], member, parts, originals)
    }
  }
}

pub fn addition(theirs: Plan, mine: Plan) -> Addition {
  claim is_whole(result, theirs, mine)
  claim every part in result.parts {
    any place in places_in(result.service) { place.part == part.id }
  }

  // Nothing of theirs gets an id of mine, so no tick or selection can pass to it.
  claim every block in blocks_in(result.service) {
    every own in blocks_in(mine.root()) { own.id() != block.id() }
  }

  claim every offer in result.offers {
    every own in mine.offers { own.id != offer.id }
  }

  // A name that I have is my part, or a data center that we both use would be counted as two.
  part_ids = free_ids(mine.parts.map(part => part.id), theirs.parts.size)
  parts = List.filled_by(theirs.parts.size, at => {
    mine.part_named(theirs.parts[at].name) else Part { ..theirs.parts[at], id: part_ids[at] }
  })

  new_parts = Renumbering {
    from: theirs.parts.map(part => part.id),
    to: parts.map(part => part.id),
  }

  their_blocks = theirs.root().block_ids()
  new_blocks = Renumbering {
    from: their_blocks,
    to: free_ids(mine.root().block_ids(), their_blocks.size),
  }

  offer_ids = free_ids(mine.offers.map(offer => offer.id), theirs.offers.size)
  service = renumbered(theirs.root(), new_blocks, new_parts)
  proof copies_every_place(service, theirs.root(), parts, theirs.parts)
  Addition {
    service,
    parts,
    offers: List.filled_by(theirs.offers.size, at => {
      offer = theirs.offers[at]
      Offer { ..offer, id: offer_ids[at], part: new_parts.of(offer.part) }
    }),
  }
}

// Each id in `from` becomes the one at the same position in `to`.
data Renumbering { from: List<Int>, to: List<Int> }

fn Renumbering.of(self, id: Int) -> Int {
  @to[@from.find(id) else panic("a checked plan lists every id that it uses")]
}

fn renumbered(block: Block, new_blocks: Renumbering, new_parts: Renumbering) -> Block {
  claim every inner in blocks_in(result) { new_blocks.to.has(inner.id()) }
  claim every parts: List<Part> {
    every originals: List<Part> {
      if new_parts.to == parts.map(part => part.id)
          and new_parts.from == originals.map(part => part.id) {
        is_copy(result, block, parts, originals)
      }
    }
  }

  id = new_blocks.of(block.id())
  match block {
    :place(place) => :place(Place { id, part: new_parts.of(place.part) })
    :group(group) => :group(Group {
      ..group,
      id,
      members: group.members.map(member => renumbered(member, new_blocks, new_parts)),
    })
  }
}

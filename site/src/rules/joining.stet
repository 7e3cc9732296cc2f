// Adds another team's plan to this one. Each plan numbers its own blocks, parts and offers, so
// theirs get new ids, and a part is known only by its name.
import ./blocks { Block, Group, Part, Place, Rule, blocks_in, places_in }
import ./numbering { free_ids }
import ./offers { Offer }
import ./plan { Plan, is_unused, likeness }
import ./tree { has_gained, has_group, has_rule, insert, keeps_rules }

part joining_spec, joining_proof

// Their plan under its new ids. `parts` has what each of their parts becomes, in their order.
data Addition { service: Block, parts: List<Part>, offers: List<Offer> }

// The plan with theirs as the last member of the group with this id. The claims after the first are
// what `edits.apply` says of every edit, for this one.
pub fn with_plan(before: Plan, id: Int, theirs: Plan) -> Plan {
  claim if succeeds { is_added(result, before, id, theirs) }
  claim if succeeds { result.promise == before.promise }
  claim if succeeds {
    every part in result.parts { before.parts.has(part) or is_brought(part, before, theirs) }
  }

  claim if succeeds {
    every offer in result.offers {
      before.offers.has(offer) or every was in before.offers { was.id != offer.id }
    }
  }

  claim if succeeds {
    every was in before.offers { result.offers.has(was) }
  }

  claim if succeeds { keeps_rules(result.root(), before.root()) }

  added = addition(theirs, before)
  after = with_addition(before, id, added)
  proof has_rules_only_for_its_blocks(added.service)
  prove is_whole(added, theirs, before) and is_joined(after, before, id, added)
  after
}

fn with_addition(before: Plan, id: Int, added: Addition) -> Plan {
  proved require every part in added.parts {
    any place in places_in(added.service) { place.part == part.id }
  }

  claim if succeeds { is_joined(result, before, id, added) }

  var draft = before.draft()
  insert(edit draft, added.service, id, none)
  prove has_group(before.root(), id)
  proof keeps_every_place(draft.root(), before.root(), id, added.service)
  draft.parts += added.parts.filter(part => not before.parts.has(part))
  draft.offers += added.offers
  after = draft.checked()
  prove every part in draft.parts {
    any place in places_in(after.root()) { place.part == part.id }
  }

  prove every part in draft.parts { after.parts.has(part) }
  prove every offer in draft.offers {
    any part in after.parts { part.id == offer.part }
  }

  after
}

fn addition(theirs: Plan, mine: Plan) -> Addition {
  claim is_whole(result, theirs, mine)
  claim every part in result.parts {
    any place in places_in(result.service) { place.part == part.id }
  }

  // Nothing of theirs gets an id of mine, so no tick or selection can pass to it.
  claim every block in blocks_in(result.service) {
    every own in blocks_in(mine.root()) { own.id() != block.id() }
  }

  claim every offer in result.offers {
    every own in mine.offers { own.id != offer.id }
  }

  // A name that I have is my part, or a data center that we both use would be counted as two.
  part_ids = free_ids(mine.parts.map(part => part.id), theirs.parts.size)
  parts = List.filled_by(theirs.parts.size, at => {
    mine.part_named(theirs.parts[at].name) else Part { ..theirs.parts[at], id: part_ids[at] }
  })

  new_parts = Renumbering {
    from: theirs.parts.map(part => part.id),
    to: parts.map(part => part.id),
  }

  their_blocks = theirs.root().block_ids()
  new_blocks = Renumbering {
    from: their_blocks,
    to: free_ids(mine.root().block_ids(), their_blocks.size),
  }

  offer_ids = free_ids(mine.offers.map(offer => offer.id), theirs.offers.size)
  service = renumbered(theirs.root(), new_blocks, new_parts)
  proof copies_every_place(service, theirs.root(), parts, theirs.parts)
  Addition {
    service,
    parts,
    offers: List.filled_by(theirs.offers.size, at => {
      offer = theirs.offers[at]
      Offer { ..offer, id: offer_ids[at], part: new_parts.of(offer.part) }
    }),
  }
}

// Each id in `from` becomes the one at the same position in `to`.
data Renumbering { from: List<Int>, to: List<Int> }

fn Renumbering.of(self, id: Int) -> Int {
  @to[@from.find(id) else panic("a checked plan lists every id that it uses")]
}

fn renumbered(block: Block, new_blocks: Renumbering, new_parts: Renumbering) -> Block {
  claim every inner in blocks_in(result) { new_blocks.to.has(inner.id()) }
  claim every parts: List<Part> {
    every originals: List<Part> {
      if new_parts.to == parts.map(part => part.id)
          and new_parts.from == originals.map(part => part.id) {
        is_copy(result, block, parts, originals)
      }
    }
  }

  id = new_blocks.of(block.id())
  match block {
    :place(place) => :place(Place { id, part: new_parts.of(place.part) })
    :group(group) => :group(Group {
      ..group,
      id,
      members: group.members.map(member => renumbered(member, new_blocks, new_parts)),
    })
  }
}

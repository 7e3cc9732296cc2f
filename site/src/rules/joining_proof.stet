// The lemmas for joining.stet's proofs, and the definitions that are only steps in them.
part of joining

spec fn has_own_rules(root: Block) -> Bool {
  every id: Int {
    every rule: Rule {
      if has_rule(root, id, rule) {
        any block in blocks_in(root) { block.id() == id }
      }
    }
  }
}

proof fn has_rules_only_for_its_blocks(root: Block) {
  claim has_own_rules(root)

  if root is :group(group) {
    prove every member in group.members { has_own_rules(member) } by {
      has_rules_only_for_its_blocks(member)
    }
  }
}

// Whether every place in `source` is in `block` too.
spec fn has_places_of(block: Block, source: Block) -> Bool {
  every place in places_in(source) { places_in(block).has(place) }
}

proof fn keeps_every_place(after: Block, before: Block, id: Int, added: Block) {
  require has_gained(after, before, id, added)
  claim has_places_of(after, before) and if has_group(before, id) { has_places_of(after, added) }

  if before is :group(was) and after is :group(group) and was.id != id {
    prove every at, member in was.members {
      has_places_of(group.members[at], member)
        and if has_group(member, id) { has_places_of(group.members[at], added) }
    } by {
      keeps_every_place(group.members[at], member, id, added)
    }
  }
}

spec fn has_places_for(block: Block, original: Block, parts: [Part], originals: [Part]) -> Bool {
  every was in places_in(original) {
    any place in places_in(block) { corresponds(place.part, was.part, parts, originals) }
  }
}

proof fn copies_every_place(block: Block, original: Block, parts: [Part], originals: [Part]) {
  require is_copy(block, original, parts, originals)
  claim has_places_for(block, original, parts, originals)

  if original is :group(was) and block is :group(group) {
    prove every at, member in was.members {
      has_places_for(group.members[at], member, parts, originals)
    } by {
      copies_every_place(group.members[at], member, parts, originals)
    }
  }
}

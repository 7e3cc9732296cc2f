// What the claims about a change to the blocks mean, here and in joining.stet and edits.stet.
part of tree

// Whether the block is, or holds, a group with this id and rule.
pub spec fn has_rule(block: Block, id: Int, rule: Rule) -> Bool {
  :group(group) = block else return false
  (group.id == id and group.rule == rule)
    or any member in group.members { has_rule(member, id, rule) }
}

// Whether every group in `block` is in `source` too, with the same rule.
pub spec fn has_rules_from(block: Block, source: Block) -> Bool {
  every id: Int {
    every rule: Rule {
      if has_rule(block, id, rule) { has_rule(source, id, rule) }
    }
  }
}

// Whether every group in `after` has the rule that it had, or else an id that was free.
pub spec fn keeps_rules(after: Block, before: Block) -> Bool {
  every id: Int {
    every rule: Rule {
      if has_rule(after, id, rule) { has_rule(before, id, rule) or is_free(id, before) }
    }
  }
}

pub spec fn has_group(root: Block, id: Int) -> Bool {
  any block in blocks_in(root) { block is :group(group) and group.id == id }
}

pub spec fn is_free(id: Int, root: Block) -> Bool {
  every block in blocks_in(root) { block.id() != id }
}

// Whether two blocks are the same, but that in `after` the group with this id ends with `member`.
pub spec fn has_gained(after: Block, before: Block, id: Int, member: Block) -> Bool {
  :group(was) = before else return after == before
  :group(group) = after else return false
  (group.id, group.name, group.rule) == (was.id, was.name, was.rule)
    and if was.id == id {
      group.members == was.members + [member]
    } else {
      group.members.size == was.members.size
        and every at, inner in was.members { has_gained(group.members[at], inner, id, member) }
    }
}

// Whichever parts are down, `after` works if `before` does.
pub spec fn is_no_worse(after: Block, before: Block) -> Bool {
  every parts: List<Int> {
    every is_up: List<Bool> {
      if works(before, parts, is_up) { works(after, parts, is_up) }
    }
  }
}

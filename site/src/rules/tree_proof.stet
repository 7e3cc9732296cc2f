// The lemmas for tree.stet's proofs, and the definitions that are only steps in them.
part of tree

// Whether `changed` is no worse than any group in `root` that it would replace.
spec fn only_improves(changed: Group, root: Block) -> Bool {
  every block in blocks_in(root) {
    if block.id() == changed.id { is_no_worse(:group(changed), block) }
  }
}

proof fn with_better_members(after: Group, before: Group) {
  require after.rule == before.rule and after.members.size == before.members.size
  require every at, member in before.members { is_no_worse(after.members[at], member) }
  claim is_no_worse(:group(after), :group(before))
}

proof fn holds_rules_of_its_blocks(root: Block, inner: Block) {
  require blocks_in(root).has(inner)
  claim has_rules_from(inner, root)

  if root is :group(group) and inner != root {
    if group.members.first_where(member => blocks_in(member).has(inner)) is some(member) {
      holds_rules_of_its_blocks(member, inner)
    }
  }
}

// Whether `changed` is any group in `root` that it would replace, with `member` added last.
spec fn only_appends(changed: Group, member: Block, root: Block) -> Bool {
  every block in blocks_in(root) {
    if block.id() == changed.id { has_gained(:group(changed), block, changed.id, member) }
  }
}

// Whether `after` is `before`, with `changed` in place of the group that has its id.
spec fn is_replaced(after: Block, before: Block, changed: Group) -> Bool {
  :group(was) = before else return after == before
  :group(group) = after else return false
  if was.id == changed.id { return group == changed }
  (group.id, group.name, group.rule, group.members.size)
      == (was.id, was.name, was.rule, was.members.size)
    and every at, member in was.members { is_replaced(group.members[at], member, changed) }
}

proof fn gains_by_replacing(after: Block, before: Block, changed: Group, added: Block) {
  require is_replaced(after, before, changed) and only_appends(changed, added, before)
  claim has_gained(after, before, changed.id, added)

  if before is :group(was) and after is :group(group) and was.id != changed.id {
    prove every at, member in was.members {
      has_gained(group.members[at], member, changed.id, added)
    } by {
      gains_by_replacing(group.members[at], member, changed, added)
    }
  }
}

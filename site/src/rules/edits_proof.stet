// The definitions and lemmas that edits.stet's proofs use.
part of edits

// Whether `changed` is no worse than any group in `root` that it would replace.
spec fn only_improves(changed: Group, root: Block) -> Bool {
  every block in blocks_in(root) {
    if block.id() == changed.id { is_no_worse(:group(changed), block) }
  }
}

proof fn with_better_members(after: Group, before: Group) {
  require after.rule == before.rule and after.members.size == before.members.size
  require every at, member in before.members { is_no_worse(after.members[at], member) }
  claim is_no_worse(:group(after), :group(before))
}

// Whether every group in `block` is in `source` too, with the same rule.
spec fn has_rules_from(block: Block, source: Block) -> Bool {
  every id: Int {
    every rule: Rule {
      if has_rule(block, id, rule) { has_rule(source, id, rule) }
    }
  }
}

proof fn holds_rules_of_its_blocks(root: Block, inner: Block) {
  require blocks_in(root).has(inner)
  claim has_rules_from(inner, root)

  if root is :group(group) and inner != root {
    if group.members.first_where(member => blocks_in(member).has(inner)) is some(member) {
      holds_rules_of_its_blocks(member, inner)
    }
  }
}

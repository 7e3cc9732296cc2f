// Finds, replaces, inserts and takes out a draft's blocks. The edits are made of these.
import ./blocks { Block, Group, Rule, blocks_in, works }
import ./plan { Draft, Refusal, have_own_ids }

part tree_spec, tree_proof

pub fn group_at(within: Draft, id: Int) -> Group {
  claim if succeeds {
    result.id == id and has_rules_from(:group(result), within.root())
  }

  claim if succeeds { blocks_in(within.root()).has(:group(result)) }

  found = within.root().groups().first_where(group => group.id == id) else fail Refusal.gone
  proof holds_rules_of_its_blocks(within.root(), :group(found))
  found
}

// The group that a block is directly in, and its position there.
pub fn locate(within: Draft, id: Int) -> (Group, Size) {
  claim if succeeds { blocks_in(within.root()).has(:group(result.0)) }
  claim if succeeds { has_rules_from(:group(result.0), within.root()) }

  group = within.root().group_around(id) else fail Refusal.gone
  proof holds_rules_of_its_blocks(within.root(), :group(group))
  (
    group,
    group.members.find_where(member => member.id() == id) else panic("it's in the group around it"),
  )
}

// Replaces the group that has the same id.
pub fn put_group(edit draft: Draft, changed: Group) {
  draft.service = replaced(draft.service, changed)
}

// Puts the block just before the member `next`, or else last.
pub fn insert(edit draft: Draft, block: Block, into: Int, next: Int?) {
  claim if succeeds and next is none and have_own_ids(blocks_in(old draft.root())) {
    has_group(old draft.root(), into) and has_gained(draft.root(), old draft.root(), into, block)
  }

  spec root = draft.root()
  var group = group_at(draft, into)
  group.members.insert(
    group.members.find_where(member => member.id() == next) else group.members.size,
    block,
  )
  put_group(edit draft, group)
  prove if next is none and have_own_ids(blocks_in(root)) {
    has_gained(draft.root(), root, into, block)
  } by {
    if next is none and have_own_ids(blocks_in(root)) {
      gains_by_replacing(draft.root(), root, group, block)
    }
  }
}

pub fn take_out(edit draft: Draft, id: Int) -> Block {
  claim if succeeds {
    has_rules_from(result, old draft.root()) and has_rules_from(draft.root(), old draft.root())
  }

  claim draft.promise == old draft.promise and draft.parts == old draft.parts
  claim draft.offers == old draft.offers

  var (group, position) = locate(draft, id)
  block = group.members.remove(position)
  put_group(edit draft, group)
  block
}

fn replaced(group: Group, changed: Group) -> Group {
  claim if only_improves(changed, :group(group)) { is_no_worse(:group(result), :group(group)) }
  claim every id: Int {
    every rule: Rule {
      if has_rule(:group(result), id, rule) {
        has_rule(:group(group), id, rule) or has_rule(:group(changed), id, rule)
      }
    }
  }

  claim is_replaced(:group(result), :group(group), changed)

  if group.id == changed.id { return copy changed }
  members = group.members.map(member => if member is :group(inner) {
    Block.group(replaced(inner, changed))
  } else {
    member
  })

  prove if only_improves(changed, :group(group)) {
    is_no_worse(:group(Group { ..group, members }), :group(group))
  } by {
    prove every member in group.members { only_improves(changed, member) }
    with_better_members(Group { ..group, members }, group)
  }

  Group { ..group, members }
}

// Every change that can be made to a plan.
import unicode
import ./blocks { Block, Group, Part, Place, Rule }
import ./percent { Percent }
import ./plan { Draft, Plan, Refusal }

// A part to put somewhere. If the plan has one of this name already, that part is shared, and keeps
// its own uptime.
pub data Entry { name: Text, uptime: Percent }

// How a part that's added stands to the one that's there.
pub table Relation | label: Str   | button: Str          | hint: Str {
  backup           | "Backup"     | "Add the backup"     | "In this place, either part will do."
  dependency       | "Also needs" | "Add the dependency" | "In this place, both parts must work."
  replacement      | "Swap"       | "Swap it in"         | "Another part takes over in this place only."
}

pub type Edit =
  | set_promise(Percent)
  | set_uptime(part: Int, uptime: Percent)
  | rename_part(part: Int, name: Text)
  | rename_group(group: Int, name: Text)
  | set_rule(group: Int, rule: Rule)
  | add_part(group: Int, entry: Entry)
  | add_group(group: Int)
  | attach(place: Int, relation: Relation, entry: Entry)
  | remove(block: Int)
  | move(block: Int, into: Int, before: Int?)

// The plan with one change made. It fails with a Refusal if that wouldn't pass the plan's checks.
pub fn apply(before: Plan, change: Edit) -> Plan {
  var draft = before.draft()
  match change {
    :set_promise(promise) => draft.promise = promise
    :set_uptime(part, uptime) => draft.parts[position_of(draft, part)].uptime = uptime
    :rename_part(part, name) => draft.parts[position_of(draft, part)].name = unicode.trim(name)
    :rename_group(id, name) =>
      put_group(edit draft, Group { ..group_at(draft, id), name: unicode.trim(name) })
    :set_rule(id, rule) => put_group(edit draft, Group { ..group_at(draft, id), rule })
    :add_part(id, entry) => {
      place = Place { id: free_block_id(before), part: part_for(edit draft, entry) }
      insert(edit draft, :place(place), id, none)
    }
    :add_group(id) => insert(
      edit draft,
      :group(Group { id: free_block_id(before), name: "", rule: :one, members: [] }),
      id,
      none,
    )
    :attach(id, relation, entry) => attach(edit draft, id, relation, entry)
    :remove(id) => _ = take_out(edit draft, id)
    :move(id, into, next) => {
      moved = take_out(edit draft, id)
      if moved.groups().any(group => group.id == into) { fail Refusal.inside_itself }
      insert(edit draft, moved, into, next)
    }
  }

  draft.checked()
}

// The id that the next new block will get.
pub fn free_block_id(within: Plan) -> Int { first_free(block_ids(within.root())) }

fn block_ids(root: Block) -> List<Int> { root.flattened().map(block => block.id()) }

fn first_free(used: [Int]) -> Int {
  claim not used.has(result)

  var id = 0
  while used.has(id) { id += 1 }
  id
}

fn position_of(within: Draft, part: Int) -> Size {
  within.parts.find_where(it => it.id == part) else fail Refusal.gone
}

fn group_at(within: Draft, id: Int) -> Group {
  within.root().groups().first_where(group => group.id == id) else fail Refusal.gone
}

// Finds the part with the entry's name, or else adds it.
fn part_for(edit draft: Draft, entry: Entry) -> Int {
  if plan.part_named(draft.parts, entry.name) is some(part) { return part.id }
  id = first_free(draft.parts.map(part => part.id))
  draft.parts.push(Part { id, name: unicode.trim(entry.name), uptime: entry.uptime })
  id
}

// Replaces the group that has the same id.
fn put_group(edit draft: Draft, changed: Group) { draft.service = replaced(draft.service, changed) }

fn replaced(group: Group, changed: Group) -> Group {
  if group.id == changed.id { return copy changed }
  members = group.members.map(member => if member is :group(inner) {
    Block.group(replaced(inner, changed))
  } else {
    member
  })

  Group { ..group, members }
}

// Puts the block just before the member `next`, or else last.
fn insert(edit draft: Draft, block: Block, into: Int, next: Int?) {
  var group = group_at(draft, into)
  group.members.insert(
    group.members.find_where(member => member.id() == next) else group.members.size,
    block,
  )
  put_group(edit draft, group)
}

fn locate(within: Draft, id: Int) -> (Group, Size) {
  group = within.root().group_around(id) else fail Refusal.gone
  (
    group,
    group.members.find_where(member => member.id() == id) else panic("it's in the group around it"),
  )
}

fn take_out(edit draft: Draft, id: Int) -> Block {
  var (group, position) = locate(draft, id)
  block = group.members.remove(position)
  put_group(edit draft, group)
  block
}

// A backup or a dependency joins the group that's there if that has the right rule. Otherwise the
// pair gets a group of its own.
fn attach(edit draft: Draft, id: Int, relation: Relation, entry: Entry) {
  var (group, position) = locate(draft, id)
  if group.members[position] is not :place(_) { fail Refusal.gone }
  part = part_for(edit draft, entry)
  added = Block.place(Place { id: first_free(block_ids(draft.root())), part })
  rule: Rule = if relation == :backup { :one } else { :all }
  if relation == :replacement {
    group.members[position] = :place(Place { id, part })
  } else if group.rule == rule {
    group.members.insert(position + 1, added)
  } else {
    pair_id = first_free(block_ids(draft.root()) + [added.id()])
    group.members[position] =
      :group(Group { id: pair_id, name: "", rule, members: [copy group.members[position], added] })
  }

  put_group(edit draft, group)
}

// Every change that can be made to a plan.
import unicode
import ./blocks { Block, Group, Part, Place, Rule, blocks_in }
import ./joining { is_added, is_brought }
import ./numbering { first_free }
import ./offers { Offer, can_be_bought, picked }
import ./percent { Percent, Steps }
import ./plan { Draft, Plan, Refusal, have_own_ids, is_unused, likeness }
import ./price { Price }
import ./tree {
  group_at, has_rule, insert, is_free, is_no_worse, keeps_rules, locate, put_group, take_out,
}

part edits_spec

// A part to put somewhere. If the plan has one of this name already, that part is shared, and keeps
// its own uptime.
pub data Entry { name: Text, uptime: Percent }

// How a part that's added stands to the one that's there.
pub table Relation | label: Str   | button: Str          | hint: Str {
  backup           | "Backup"     | "Add the backup"     | "In this place, either part will do."
  dependency       | "Also needs" | "Add the dependency" | "In this place, both parts must work."
  replacement      | "Swap"       | "Swap it in"         | "Another part takes over in this place only."
}

pub type Edit =
  | set_promise(Percent)
  | set_uptime(part: Int, uptime: Percent)
  | rename_part(part: Int, name: Text)
  | rename_group(group: Int, name: Text)
  | set_rule(group: Int, rule: Rule)
  | add_part(group: Int, entry: Entry)
  | add_group(group: Int)
  | add_plan(group: Int, theirs: Plan)
  | attach(place: Int, relation: Relation, entry: Entry)
  | remove(block: Int)
  | move(block: Int, into: Int, before: Int?)
  | add_offer(part: Int, uptime: Percent, price: Price)
  | set_offer_uptime(offer: Int, uptime: Percent)
  | set_offer_price(offer: Int, price: Price)
  | remove_offer(offer: Int)
  | buy(offers: List<Int>)

// The plan with one change made. It fails with a Refusal if that wouldn't pass the plan's checks.
// edits_spec.stet spells out the claims.
pub fn apply(before: Plan, change: Edit) -> Plan {
  claim if succeeds {
    every part in result.parts { is_expected_part(part, before, change) }
  }

  // An offer never passes to another part.
  claim if succeeds {
    every offer in result.offers { is_expected_offer(offer, before, change) }
  }

  claim if succeeds { has_expected_promise(result, before, change) }
  claim if succeeds { has_expected_rules(result, before, change) }
  claim if succeeds { loses_no_offer(result, before, change) }
  claim if succeeds and sets_a_figure_or_part_name(change) { result.service == before.service }
  claim if succeeds and is_about_an_offer(change) { has_same_blocks_and_parts(result, before) }

  // A backup never causes an outage.
  claim if succeeds and change is :attach(_, :backup, _) {
    is_no_worse(result.root(), before.root())
  }

  claim if succeeds and change is :buy(ids) {
    can_be_bought(picked(before.offers, ids), before.parts)
  }

  claim if succeeds and change is :buy(ids) and before.is_in_reading_order() {
    is_as_weighed(result, before, ids)
  }

  claim if succeeds and change is :add_plan(id, theirs) { is_added(result, before, id, theirs) }

  var draft = before.draft()
  match change {
    :set_promise(promise) => draft.promise = promise
    :set_uptime(part, uptime) => draft.parts[position_of(draft, part)].uptime = uptime
    :rename_part(part, name) => rename_part(edit draft, part, name)
    :rename_group(id, name) =>
      put_group(edit draft, Group { ..group_at(draft, id), name: unicode.trim(name) })
    :set_rule(id, rule) => put_group(edit draft, Group { ..group_at(draft, id), rule })
    :add_part(id, entry) => {
      place = Place { id: free_block_id(before), part: part_for(edit draft, entry) }
      insert(edit draft, :place(place), id, none)
    }
    :add_group(id) => insert(
      edit draft,
      :group(Group { id: free_block_id(before), name: "", rule: :one, members: [] }),
      id,
      none,
    )
    :add_plan(id, theirs) => return joining.with_plan(before, id, theirs)
    :attach(id, relation, entry) => attach(edit draft, id, relation, entry)
    :remove(id) => _ = take_out(edit draft, id)
    :move(id, into, next) => {
      moved = take_out(edit draft, id)
      if moved.groups().any(group => group.id == into) { fail Refusal.inside_itself }
      insert(edit draft, moved, into, next)
    }
    :add_offer(part, uptime, price) => {
      check_gain(draft, part, uptime)
      id = first_free(draft.offers.map(offer => offer.id))
      draft.offers.push(Offer { id, part, uptime, price })
    }
    :set_offer_uptime(id, uptime) => {
      position = position_of_offer(draft, id)
      check_gain(draft, draft.offers[position].part, uptime)
      draft.offers[position].uptime = uptime
    }
    :set_offer_price(id, price) => draft.offers[position_of_offer(draft, id)].price = price
    :remove_offer(id) => _ = draft.offers.remove(position_of_offer(draft, id))
    :buy(ids) => buy(edit draft, ids)
  }

  draft.checked()
}

// The id that the next new block will get.
pub fn free_block_id(within: Plan) -> Int {
  claim is_free(result, within.root())

  first_free(within.root().block_ids())
}

fn rename_part(edit draft: Draft, id: Int, name: Str) {
  position = position_of(draft, id)
  key = likeness(name)
  if draft.parts.any(other => other.id != id and likeness(other.name) == key) {
    fail Refusal.name_taken
  }

  draft.parts[position].name = unicode.trim(name)
}

// A backup or a dependency joins the group that's there if that has the right rule. Otherwise the
// pair gets a group of its own.
fn attach(edit draft: Draft, id: Int, relation: Relation, entry: Entry) {
  proved require have_own_ids(blocks_in(draft.root()))
  claim if succeeds { keeps_rules(draft.root(), old draft.root()) }
  claim if succeeds and relation == :backup { is_no_worse(draft.root(), old draft.root()) }

  var (group, position) = locate(draft, id)
  spec was = group
  if group.members[position] is not :place(_) { fail Refusal.gone }
  part = part_for(edit draft, entry)
  added = Block.place(Place { id: first_free(draft.root().block_ids()), part })
  rule: Rule = if relation == :backup { :one } else { :all }
  if relation == :replacement {
    group.members[position] = :place(Place { id, part })
  } else if group.rule == rule {
    group.members.insert(position + 1, added)
  } else {
    pair_id = first_free(draft.root().block_ids() + [added.id()])
    group.members[position] =
      :group(Group { id: pair_id, name: "", rule, members: [copy group.members[position], added] })
    prove if relation == :backup { is_no_worse(:group(group), :group(was)) }
  }

  put_group(edit draft, group)
}

// Finds the part with the entry's name, or else adds it.
fn part_for(edit draft: Draft, entry: Entry) -> Int {
  if plan.part_named(draft.parts, entry.name) is some(part) { return part.id }
  id = first_free(draft.parts.map(part => part.id))
  draft.parts.push(Part { id, name: unicode.trim(entry.name), uptime: entry.uptime })
  id
}

// Gives the parts their offered uptimes, and removes those offers.
fn buy(edit draft: Draft, ids: [Int]) {
  if not ids.all(id => draft.offers.any(offer => offer.id == id)) { fail Refusal.offer_gone }
  set = draft.offers.filter(offer => ids.has(offer.id))
  for at, offer in set {
    if not offer.improves(draft.parts) { fail Refusal.no_better }
    if set[..at].any(earlier => earlier.part == offer.part) { fail Refusal.same_part }
  }

  draft.parts = draft.parts.map(part => Part { ..part, uptime: offers.uptime_of(part, set) })
  draft.offers = draft.offers.filter(offer => not ids.has(offer.id))
}

fn check_gain(within: Draft, part: Int, offered: Percent) {
  if offered <= within.parts[position_of(within, part)].uptime { fail Refusal.no_better }
}

fn position_of(within: Draft, part: Int) -> Size {
  within.parts.find_where(it => it.id == part) else fail Refusal.gone
}

fn position_of_offer(within: Draft, offer: Int) -> Size {
  within.offers.find_where(it => it.id == offer) else fail Refusal.offer_gone
}

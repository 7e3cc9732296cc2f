// Every change that can be made to a plan.
import unicode
import ./blocks { Block, Group, Part, Place, Rule, blocks_in, places_in, works }
import ./joining { is_added, is_brought }
import ./numbering { first_free }
import ./offers { Offer, can_be_bought, picked }
import ./percent { Percent, Steps }
import ./plan { Draft, Plan, Refusal, have_own_ids, is_unused, likeness }
import ./price { Price }
import ./tree {
  group_at, has_gained, has_group, has_rule, insert, is_free, is_no_worse, locate, put_group,
  take_out,
}

// A part to put somewhere. If the plan has one of this name already, that part is shared, and keeps
// its own uptime.
pub data Entry { name: Text, uptime: Percent }

// How a part that's added stands to the one that's there.
pub table Relation | label: Str   | button: Str          | hint: Str {
  backup           | "Backup"     | "Add the backup"     | "In this place, either part will do."
  dependency       | "Also needs" | "Add the dependency" | "In this place, both parts must work."
  replacement      | "Swap"       | "Swap it in"         | "Another part takes over in this place only."
}

pub type Edit =
  | set_promise(Percent)
  | set_uptime(part: Int, uptime: Percent)
  | rename_part(part: Int, name: Text)
  | rename_group(group: Int, name: Text)
  | set_rule(group: Int, rule: Rule)
  | add_part(group: Int, entry: Entry)
  | add_group(group: Int)
  | add_plan(group: Int, theirs: Plan)
  | attach(place: Int, relation: Relation, entry: Entry)
  | remove(block: Int)
  | move(block: Int, into: Int, before: Int?)
  | add_offer(part: Int, uptime: Percent, price: Price)
  | set_offer_uptime(offer: Int, uptime: Percent)
  | set_offer_price(offer: Int, price: Price)
  | remove_offer(offer: Int)
  | buy(offers: List<Int>)

// The plan with one change made. It fails with a Refusal if that wouldn't pass the plan's checks.
pub fn apply(before: Plan, change: Edit) -> Plan {
  claim if succeeds {
    result.promise == if change is :set_promise(promise) { promise } else { before.promise }
  }

  claim if succeeds {
    every part in result.parts { is_expected_part(part, before, change) }
  }

  // A group keeps its rule, unless the edit sets that.
  claim if succeeds {
    every id: Int {
      every rule: Rule {
        if has_rule(result.root(), id, rule) {
          has_rule(before.root(), id, rule)
            or change == :set_rule(id, rule)
            or is_new(id, before, change)
        }
      }
    }
  }

  // A backup never causes an outage.
  claim if succeeds and change is :attach(_, :backup, _) {
    is_no_worse(result.root(), before.root())
  }

  // Changing a figure or a part's name leaves every block alone.
  claim if succeeds
      and change is :set_promise(_) | :set_uptime(_, _) | :rename_part(_, _) | :buy(_) {
    result.service == before.service
  }

  // An offer never passes to another part.
  claim if succeeds {
    every offer in result.offers { is_expected_offer(offer, before, change) }
  }

  // An offer only goes when the edit is meant to take it, or when its part goes.
  claim if succeeds {
    every was in before.offers {
      change == :remove_offer(was.id)
        or (change is :buy(ids) and ids.has(was.id))
        or (every part in result.parts { part.id != was.part })
        or any offer in result.offers { offer.id == was.id }
    }
  }

  // Entering, changing or removing an offer changes nothing that a figure comes from.
  claim if succeeds and is_about_an_offer(change) {
    result.service == before.service and every part in result.parts { before.parts.has(part) }
  }

  claim if succeeds and change is :buy(ids) {
    can_be_bought(picked(before.offers, ids), before.parts)
  }

  // Buying a set makes the very plan that the set was weighed as.
  claim if succeeds and change is :buy(ids) and before.is_in_reading_order() {
    result.parts.map(part => part.id) == before.parts.map(part => part.id)
      and result.parts.map(part => Steps(part.uptime.units))
        == offers.uptimes_with(picked(before.offers, ids), before.parts)
  }

  // Another plan is added whole, as the group's last member, and all of mine stays as it was.
  claim if succeeds and change is :add_plan(id, theirs) { is_added(result, before, id, theirs) }

  var draft = before.draft()
  match change {
    :set_promise(promise) => draft.promise = promise
    :set_uptime(part, uptime) => draft.parts[position_of(draft, part)].uptime = uptime
    :rename_part(part, name) => rename_part(edit draft, part, name)
    :rename_group(id, name) =>
      put_group(edit draft, Group { ..group_at(draft, id), name: unicode.trim(name) })
    :set_rule(id, rule) => put_group(edit draft, Group { ..group_at(draft, id), rule })
    :add_part(id, entry) => {
      place = Place { id: free_block_id(before), part: part_for(edit draft, entry) }
      insert(edit draft, :place(place), id, none)
    }
    :add_group(id) => insert(
      edit draft,
      :group(Group { id: free_block_id(before), name: "", rule: :one, members: [] }),
      id,
      none,
    )
    :add_plan(id, theirs) => return joining.with_plan(before, id, theirs)
    :attach(id, relation, entry) => attach(edit draft, id, relation, entry)
    :remove(id) => _ = take_out(edit draft, id)
    :move(id, into, next) => {
      moved = take_out(edit draft, id)
      if moved.groups().any(group => group.id == into) { fail Refusal.inside_itself }
      insert(edit draft, moved, into, next)
    }
    :add_offer(part, uptime, price) => {
      check_gain(draft, part, uptime)
      id = first_free(draft.offers.map(offer => offer.id))
      draft.offers.push(Offer { id, part, uptime, price })
    }
    :set_offer_uptime(id, uptime) => {
      position = position_of_offer(draft, id)
      check_gain(draft, draft.offers[position].part, uptime)
      draft.offers[position].uptime = uptime
    }
    :set_offer_price(id, price) => draft.offers[position_of_offer(draft, id)].price = price
    :remove_offer(id) => _ = draft.offers.remove(position_of_offer(draft, id))
    :buy(ids) => buy(edit draft, ids)
  }

  draft.checked()
}

// A part is as it was, but for what the edit sets. Sharing a part doesn't change its uptime, and a
// new part has the one that was entered. No part is added or renamed to look like another.
spec fn is_expected_part(part: Part, before: Plan, change: Edit) -> Bool {
  match change {
    :set_uptime(id, uptime) if id == part.id => part.uptime == uptime
      and any was in before.parts { was.id == id and was.name == part.name }
    :rename_part(id, name) if id == part.id => is_unused(name, before, id)
      and any was in before.parts { was.id == id and was.uptime == part.uptime }
    :add_part(_, entry) | :attach(_, _, entry) => before.parts.has(part)
      or (part.uptime == entry.uptime
        and is_unused(entry.name, before, part.id)
        and every was in before.parts { was.id != part.id })
    :add_plan(_, theirs) => before.parts.has(part) or is_brought(part, before, theirs)
    :buy(ids) => any was in before.parts {
      part == Part { ..was, uptime: offers.uptime_with(picked(before.offers, ids), was) }
    }
    else => before.parts.has(part)
  }
}

// An offer is as it was, but for what the edit sets. An uptime that's entered is above its part's.
spec fn is_expected_offer(offer: Offer, before: Plan, change: Edit) -> Bool {
  match change {
    :set_offer_uptime(id, uptime) if id == offer.id => offer.improves(before.parts)
      and any was in before.offers { offer == Offer { ..was, uptime } }
    :set_offer_price(id, price) if id == offer.id => any was in before.offers {
      offer == Offer { ..was, price }
    }
    :add_offer(part, uptime, price) => before.offers.has(offer)
      or (offer == Offer { id: offer.id, part, uptime, price }
        and offer.improves(before.parts)
        and every was in before.offers { was.id != offer.id })
    :add_plan(_, _) => before.offers.has(offer) or every was in before.offers { was.id != offer.id }
    :buy(ids) => before.offers.has(offer) and not ids.has(offer.id)
    else => before.offers.has(offer)
  }
}

spec fn is_about_an_offer(change: Edit) -> Bool {
  change is :add_offer(_, _, _)
    | :set_offer_uptime(_, _)
    | :set_offer_price(_, _)
    | :remove_offer(_)
}

spec fn is_new(id: Int, before: Plan, change: Edit) -> Bool {
  change is :add_group(_) | :add_plan(_, _) | :attach(_, _, _) and is_free(id, before.root())
}

// The id that the next new block will get.
pub fn free_block_id(within: Plan) -> Int {
  claim is_free(result, within.root())

  first_free(within.root().block_ids())
}

fn position_of(within: Draft, part: Int) -> Size {
  within.parts.find_where(it => it.id == part) else fail Refusal.gone
}

fn position_of_offer(within: Draft, offer: Int) -> Size {
  within.offers.find_where(it => it.id == offer) else fail Refusal.offer_gone
}

fn check_gain(within: Draft, part: Int, offered: Percent) {
  if offered <= within.parts[position_of(within, part)].uptime { fail Refusal.no_better }
}

// Gives the parts their offered uptimes, and removes those offers.
fn buy(edit draft: Draft, ids: [Int]) {
  if not ids.all(id => draft.offers.any(offer => offer.id == id)) { fail Refusal.offer_gone }
  set = draft.offers.filter(offer => ids.has(offer.id))
  for at, offer in set {
    if not offer.improves(draft.parts) { fail Refusal.no_better }
    if set[..at].any(earlier => earlier.part == offer.part) { fail Refusal.same_part }
  }

  draft.parts = draft.parts.map(part => Part { ..part, uptime: offers.uptime_of(part, set) })
  draft.offers = draft.offers.filter(offer => not ids.has(offer.id))
}

fn rename_part(edit draft: Draft, id: Int, name: Str) {
  position = position_of(draft, id)
  key = likeness(name)
  if draft.parts.any(other => other.id != id and likeness(other.name) == key) {
    fail Refusal.name_taken
  }

  draft.parts[position].name = unicode.trim(name)
}

// Finds the part with the entry's name, or else adds it.
fn part_for(edit draft: Draft, entry: Entry) -> Int {
  if plan.part_named(draft.parts, entry.name) is some(part) { return part.id }
  id = first_free(draft.parts.map(part => part.id))
  draft.parts.push(Part { id, name: unicode.trim(entry.name), uptime: entry.uptime })
  id
}

// A backup or a dependency joins the group that's there if that has the right rule. Otherwise the
// pair gets a group of its own.
fn attach(edit draft: Draft, id: Int, relation: Relation, entry: Entry) {
  proved require have_own_ids(blocks_in(draft.root()))
  claim if succeeds and relation == :backup { is_no_worse(draft.root(), old draft.root()) }

  var (group, position) = locate(draft, id)
  spec was = group
  if group.members[position] is not :place(_) { fail Refusal.gone }
  part = part_for(edit draft, entry)
  added = Block.place(Place { id: first_free(draft.root().block_ids()), part })
  rule: Rule = if relation == :backup { :one } else { :all }
  if relation == :replacement {
    group.members[position] = :place(Place { id, part })
  } else if group.rule == rule {
    group.members.insert(position + 1, added)
  } else {
    pair_id = first_free(draft.root().block_ids() + [added.id()])
    group.members[position] =
      :group(Group { id: pair_id, name: "", rule, members: [copy group.members[position], added] })
    prove if relation == :backup { is_no_worse(:group(group), :group(was)) }
  }

  put_group(edit draft, group)
}

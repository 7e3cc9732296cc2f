// What the claims of `apply` mean. `after` is the plan that an accepted edit makes of `before`.
part of edits

spec fn has_expected_promise(after: Plan, before: Plan, change: Edit) -> Bool {
  after.promise == if change is :set_promise(promise) { promise } else { before.promise }
}

// A part is as it was, but for what the edit sets. Sharing a part doesn't change its uptime, and a
// new part has the one that was entered. No part is added or renamed to look like another.
spec fn is_expected_part(part: Part, before: Plan, change: Edit) -> Bool {
  match change {
    :set_uptime(id, uptime) if id == part.id => part.uptime == uptime
      and any was in before.parts { was.id == id and was.name == part.name }
    :rename_part(id, name) if id == part.id => is_unused(name, before, id)
      and any was in before.parts { was.id == id and was.uptime == part.uptime }
    :add_part(_, entry) | :attach(_, _, entry) => before.parts.has(part)
      or (part.uptime == entry.uptime
        and is_unused(entry.name, before, part.id)
        and every was in before.parts { was.id != part.id })
    :add_plan(_, theirs) => before.parts.has(part) or is_brought(part, before, theirs)
    :buy(ids) => any was in before.parts {
      part == Part { ..was, uptime: offers.uptime_with(picked(before.offers, ids), was) }
    }
    else => before.parts.has(part)
  }
}

// A group keeps its rule, unless the edit sets that.
spec fn has_expected_rules(after: Plan, before: Plan, change: Edit) -> Bool {
  every id: Int {
    every rule: Rule {
      if has_rule(after.root(), id, rule) {
        has_rule(before.root(), id, rule)
          or change == :set_rule(id, rule)
          or is_new(id, before, change)
      }
    }
  }
}

spec fn is_new(id: Int, before: Plan, change: Edit) -> Bool {
  change is :add_group(_) | :add_plan(_, _) | :attach(_, _, _) and is_free(id, before.root())
}

// An offer is as it was, but for what the edit sets. An uptime that's entered is above its part's.
spec fn is_expected_offer(offer: Offer, before: Plan, change: Edit) -> Bool {
  match change {
    :set_offer_uptime(id, uptime) if id == offer.id => offer.improves(before.parts)
      and any was in before.offers { offer == Offer { ..was, uptime } }
    :set_offer_price(id, price) if id == offer.id => any was in before.offers {
      offer == Offer { ..was, price }
    }
    :add_offer(part, uptime, price) => before.offers.has(offer)
      or (offer == Offer { id: offer.id, part, uptime, price }
        and offer.improves(before.parts)
        and every was in before.offers { was.id != offer.id })
    :add_plan(_, _) => before.offers.has(offer) or every was in before.offers { was.id != offer.id }
    :buy(ids) => before.offers.has(offer) and not ids.has(offer.id)
    else => before.offers.has(offer)
  }
}

// An offer only goes when the edit is meant to take it, or when its part goes.
spec fn loses_no_offer(after: Plan, before: Plan, change: Edit) -> Bool {
  every was in before.offers {
    change == :remove_offer(was.id)
      or (change is :buy(ids) and ids.has(was.id))
      or (every part in after.parts { part.id != was.part })
      or any offer in after.offers { offer.id == was.id }
  }
}

spec fn sets_a_figure_or_part_name(change: Edit) -> Bool {
  change is :set_promise(_) | :set_uptime(_, _) | :rename_part(_, _) | :buy(_)
}

spec fn is_about_an_offer(change: Edit) -> Bool {
  change is :add_offer(_, _, _)
    | :set_offer_uptime(_, _)
    | :set_offer_price(_, _)
    | :remove_offer(_)
}

// These are all that the downtime comes from.
spec fn has_same_blocks_and_parts(after: Plan, before: Plan) -> Bool {
  after.service == before.service and every part in after.parts { before.parts.has(part) }
}

// Buying a set makes the very plan that the set was weighed as.
spec fn is_as_weighed(after: Plan, before: Plan, ids: [Int]) -> Bool {
  after.parts.map(part => part.id) == before.parts.map(part => part.id)
    and after.parts.map(part => Steps(part.uptime.units))
      == offers.uptimes_with(picked(before.offers, ids), before.parts)
}

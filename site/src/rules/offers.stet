// What suppliers quote: a better uptime for one part, at a price.
import ./blocks { Part }
import ./percent { Percent, Steps }
import ./plan { are_told_apart }
import ./price { Price }

pub data Offer { key id: Int, part: Int, uptime: Percent, price: Price }

// An offer starts out better than its part, but the part can catch up with it.
pub fn Offer.improves(self, parts: [Part]) -> Bool {
  parts.any(part => part.id == @part and part.uptime < @uptime)
}

// The offers with these ids, in the order that they were entered. Every set is of this form.
pub spec fn picked(offers: [Offer], ids: [Int]) -> [Offer] {
  offers.filter(offer => ids.has(offer.id))
}

// Whether picking the set's ids gives the same set back.
pub spec fn is_drawn_from(set: [Offer], offers: [Offer]) -> Bool {
  set == picked(offers, set.map(offer => offer.id))
}

// Each offer is better than its part is now, and no two are for one part.
pub spec fn can_be_bought(set: [Offer], parts: [Part]) -> Bool {
  (every offer in set {
    any part in parts { part.id == offer.part and part.uptime < offer.uptime }
  })
    and every first, a in set {
      every second, b in set { first == second or a.part != b.part }
    }
}

// A part's uptime once the set is bought.
pub spec fn uptime_with(set: [Offer], part: Part) -> Percent {
  if set.first_where(offer => offer.part == part.id) is some(offer) {
    offer.uptime
  } else {
    part.uptime
  }
}

pub spec fn uptimes_with(set: [Offer], parts: [Part]) -> [Steps] {
  parts.map(part => Steps(uptime_with(set, part).units))
}

pub fn uptime_of(part: Part, bought: [Offer]) -> Percent {
  bought.first_where(offer => offer.part == part.id)?.uptime else part.uptime
}

pub fn total_price(set: [Offer]) -> Int { set.sum(offer => Int(offer.price)) }

// Whether one more offer can be bought along with these.
pub fn Offer.can_join(self, set: [Offer], parts: [Part]) -> Bool {
  @improves(parts) and set.all(other => other.part != @part)
}

// Every set that can be bought, beginning with the empty one.
pub fn sets_of(offers: [Offer], parts: [Part]) -> List<List<Offer>> {
  proved require are_told_apart(offers)
  claim every set in result { can_be_bought(set, parts) and is_drawn_from(set, offers) }

  claim every ids: List<Int> {
    if can_be_bought(picked(offers, ids), parts) { result.has(picked(offers, ids)) }
  }

  var sets: List<List<Offer>> = [[]]
  for at, offer in offers {
    invariant every set in sets {
      can_be_bought(set, parts) and is_drawn_from(set, offers[..at])
    }

    invariant every ids: List<Int> {
      if can_be_bought(picked(offers[..at], ids), parts) { sets.has(picked(offers[..at], ids)) }
    }

    prove every set in sets {
      is_drawn_from(set, offers[..at + 1]) and is_drawn_from(set + [offer], offers[..at + 1])
    } by {
      one_more_offer(set, offers, at)
    }

    sets.append(sets.filter(set => offer.can_join(set, parts)).map(set => set + [offer]))
  }

  sets
}

proof fn one_more_offer(set: [Offer], offers: [Offer], at: Int) {
  require are_told_apart(offers) and 0 <= at < offers.size and is_drawn_from(set, offers[..at])
  claim is_drawn_from(set, offers[..at + 1]) and is_drawn_from(set + [offers[at]], offers[..at + 1])

  ids = set.map(offer => offer.id)
  prove not ids.has(offers[at].id)
  prove picked(offers[..at], ids + [offers[at].id]) == picked(offers[..at], ids)
}

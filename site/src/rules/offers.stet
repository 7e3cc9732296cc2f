// What suppliers quote: a better uptime for one part, at a price.
import ./blocks { Part }
import ./percent { Percent }
import ./price { Price }

pub data Offer { key id: Int, part: Int, uptime: Percent, price: Price }

// An offer starts out better than its part, but the part can catch up with it.
pub fn Offer.improves(self, parts: [Part]) -> Bool {
  parts.any(part => part.id == @part and part.uptime < @uptime)
}

// What suppliers quote: a better uptime for one part, at a price.
import ./blocks { Part }
import ./percent { Percent }

pub const max_price = 1_000_000

// Whole euros a month.
pub type Price = Int where 0 <= it <= max_price, "must be from 0 to 1,000,000"

pub data Offer { key id: Int, part: Int, uptime: Percent, price: Price }

// An offer starts out better than its part, but the part can catch up with it.
pub fn Offer.improves(self, parts: [Part]) -> Bool {
  parts.any(part => part.id == @part and part.uptime < @uptime)
}

// What suppliers quote: a better uptime for one part, at a price.
import ./percent { Percent }

pub const max_price = 1_000_000

// Whole euros a month.
pub type Price = Int where 0 <= it <= max_price, "must be from 0 to 1,000,000"

pub data Offer { key id: Int, part: Int, uptime: Percent, price: Price }

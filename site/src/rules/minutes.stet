// Downtime in a month of 30 days.
import ./meaning { is_share }
import ./percent { Percent, all_steps }

// With four decimals, what any promise allows is exact.
pub type Minutes = Decimal(4)

pub const month: Minutes = 43_200

// The downtime that goes with an uptime, or that a promise allows.
pub fn down_at(uptime: Percent) -> Minutes {
  claim result.units * all_steps == month.units * (all_steps - percent.steps(uptime))

  Minutes.units(month.units / all_steps * (all_steps - percent.steps(uptime)))
}

// A downtime to the nearest hundredth, as in "1,296.00 min". It has been rounded up already, so one
// that ends in 50 was at most halfway.
pub fn show(downtime: Minutes) -> Text { written(downtime, (downtime.units + 49) / 100) }

// How far a downtime is from what a promise allows, on either side. What's to spare has been
// rounded down, so one that ends in 50 was at least halfway.
pub fn show_margin(downtime: Minutes, allowed: Minutes) -> Text {
  if downtime > allowed { return show(downtime - allowed) }
  spare = allowed - downtime
  written(spare, (spare.units + 50) / 100)
}

fn written(minutes: Minutes, hundredths: Int) -> Text {
  if minutes == 0 { return "0 min" }
  if hundredths == 0 { return "<0.01 min" }
  "{(hundredths / 100).with_commas()}.{(hundredths % 100).zero_pad(2)} min"
}

spec fn spelled(hundredths: Int) -> [u8] {
  if hundredths == 0 { return "<0.01 min" }
  decimal_with_commas(hundredths / 100) + "." + zero_padded(hundredths % 100, 2) + " min"
}

// Whether the text is the nearest hundredth to `exact` out of `whole` ten-thousandths of a minute.
// A figure that's just halfway may go either way.
spec fn is_nearest(text: [u8], exact: Int, whole: Int) -> Bool {
  any hundredths: Size {
    text == spelled(hundredths) and -50 * whole <= 100 * hundredths * whole - exact <= 50 * whole
  }
}

// Whether the text is right for this share of a month. Only no downtime at all is shown as 0.
pub spec fn is_text_of_share(text: [u8], weight: Int, whole: Int) -> Bool {
  if weight == 0 { text == "0 min" } else { is_nearest(text, weight * month.units, whole) }
}

// The same for that share's margin, but less than a ten-thousandth of a minute to spare counts
// as 0.
pub spec fn is_text_of_margin(text: [u8], weight: Int, whole: Int, allowed: Minutes) -> Bool {
  spare = allowed.units * whole - weight * month.units
  if 0 <= spare < whole { text == "0 min" } else { is_nearest(text, spare.abs(), whole) }
}

// A figure is rounded once by the forecast and again here, and that does no harm.
pub proof fn shows_the_nearest_hundredth(downtime: Minutes, weight: Int, whole: Int) {
  require 0 <= weight <= whole and whole > 0 and is_share(downtime, weight, whole)
  claim is_text_of_share(show(downtime), weight, whole)
}

pub proof fn shows_the_nearest_margin(
  downtime: Minutes,
  allowed: Minutes,
  weight: Int,
  whole: Int,
) {
  require 0 <= weight <= whole and whole > 0 and is_share(downtime, weight, whole)
  require 0 <= allowed <= month
  claim is_text_of_margin(show_margin(downtime, allowed), weight, whole, allowed)

  if downtime > allowed {
    over = downtime - allowed
    prove show_margin(downtime, allowed) == spelled((over.units + 49) / 100)
  }
}

expect show(down_at(99.9)) == "43.20 min" and show(down_at(97)) == "1,296.00 min"
expect show(down_at(99.999)) == "0.43 min" and show(down_at(100)) == "0 min"
expect show(0.005) == "<0.01 min" and show(0.0051) == "0.01 min" and show(9.9951) == "10.00 min"
expect show(42.605) == "42.60 min" and show_margin(42.605, 43.2) == "0.60 min"
expect show_margin(43.795, 43.2) == "0.59 min" and show_margin(43.2, 43.2) == "0 min"

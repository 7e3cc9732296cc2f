// Downtime in a month of 30 days.
import ./percent { Percent, all_steps }

// With four decimals, what any promise allows is exact.
pub type Minutes = Decimal(4)

pub const month: Minutes = 43_200

// The downtime that goes with an uptime, or that a promise allows.
pub fn down_at(uptime: Percent) -> Minutes {
  claim result.units * all_steps == month.units * (all_steps - percent.steps(uptime))

  Minutes.units(month.units / all_steps * (all_steps - percent.steps(uptime)))
}

// The number to the nearest hundredth, as in "1,296.00". Only no downtime at all is shown as 0.
pub fn digits(minutes: Minutes) -> Text {
  // A downtime has been rounded up already, so one that ends in 50 was at most halfway.
  hundredths = (minutes.units + 49) / 100
  if minutes == 0 { return "0" }
  if hundredths == 0 { return "<0.01" }
  "{(hundredths / 100).with_commas()}.{(hundredths % 100).zero_pad(2)}"
}

pub fn show(minutes: Minutes) -> Text { "{digits(minutes)} min" }

expect show(down_at(99.9)) == "43.20 min" and show(down_at(97)) == "1,296.00 min"
expect show(down_at(99.999)) == "0.43 min" and show(down_at(100)) == "0 min"
expect digits(0.005) == "<0.01" and digits(0.0051) == "0.01" and digits(9.9951) == "10.00"

// Downtime in a month of 30 days.
import ./percent { Percent, all_steps }

// With four decimals, what any promise allows is exact.
pub type Minutes = Decimal(4)

pub const month: Minutes = 43_200

// The downtime that goes with an uptime, or that a promise allows.
pub fn down_at(uptime: Percent) -> Minutes {
  claim result.units * all_steps == month.units * (all_steps - percent.steps(uptime))

  Minutes.units(month.units / all_steps * (all_steps - percent.steps(uptime)))
}

// A downtime to the nearest hundredth, as in "1,296.00 min". It has been rounded up already, so one
// that ends in 50 was at most halfway.
pub fn show(downtime: Minutes) -> Text { written(downtime, (downtime.units + 49) / 100) }

// The same for what's left after a downtime is taken away, which has been rounded down.
pub fn show_spare(spare: Minutes) -> Text { written(spare, (spare.units + 50) / 100) }

// Only nothing at all is shown as 0.
fn written(minutes: Minutes, hundredths: Int) -> Text {
  if minutes == 0 { return "0 min" }
  if hundredths == 0 { return "<0.01 min" }
  "{(hundredths / 100).with_commas()}.{(hundredths % 100).zero_pad(2)} min"
}

expect show(down_at(99.9)) == "43.20 min" and show(down_at(97)) == "1,296.00 min"
expect show(down_at(99.999)) == "0.43 min" and show(down_at(100)) == "0 min"
expect show(0.005) == "<0.01 min" and show(0.0051) == "0.01 min" and show(9.9951) == "10.00 min"
expect show(42.605) == "42.60 min" and show_spare(0.595) == "0.60 min"

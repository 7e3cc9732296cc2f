// An uptime or a promise, as a percentage with up to four decimals. The last of those is worth
// about 2.6 seconds a month.

pub type Percent = Decimal(4) where 0 <= it <= 100, "must be from 0 to 100"

// The calculations count in whole steps of 0.0001%, and this many make 100%.
pub const all_steps = 1_000_000

pub type Steps = Int where 0 <= it <= all_steps

pub fn steps(percent: Percent) -> Steps { percent.units }

pub fn from_steps(count: Steps) -> Percent {
  claim steps(result) == count

  Percent.units(count)
}

pub table Misread | advice: Str {
  not_a_number    | "Enter a percentage, such as 99.95."
  too_precise     | "Use at most four decimals."
  over_100        | "It can't be more than 100%."
}

// Reads what someone typed. Estonians write a decimal comma, so that's as good as a point.
pub fn read(typed: Str) -> Percent {
  number = (typed.trim().strip_suffix("%") else typed).trim().replace(",", ".")
  (whole, after_point) = number.cut('.')
  decimals = after_point else ""
  digits = whole + decimals
  if digits.is_empty() or not digits.bytes.all(byte => byte.is_digit()) {
    fail Misread.not_a_number
  }

  significant = decimals.trim_end_chars("0")
  if significant.size > 4 { fail Misread.too_precise }
  count = "{whole}{significant.pad_end(4, fill: '0')}".to_int() else fail Misread.over_100
  from_steps(Steps.of(count) else fail Misread.over_100)
}

// The number with no zeros trailing, as in "99.9".
pub fn digits(percent: Percent) -> Text { "{percent}".trim_end_chars("0").trim_end_chars(".") }

pub fn show(percent: Percent) -> Text { "{digits(percent)}%" }

// What an offer costs, in whole euros a month.
import unicode

pub type Price = Int where 0 <= it <= 1_000_000, "must be from 0 to 1,000,000"

pub table Misread | advice: Str {
  not_whole_euros | "Enter a price in whole euros, such as 900."
  out_of_range    | "A price can be from €0 to €1,000,000."
}

// Reads what someone typed. Estonians write a decimal comma, so a comma or a space is only taken
// where it separates thousands.
pub fn read(typed: Str) -> Price {
  number = unicode.words(typed.replace("€", " ")).join(",")
  digits = number.replace(",", "")
  unsigned = digits.strip_prefix("-") else digits
  if unsigned.is_empty() or not unsigned.bytes.all(byte => byte.is_digit()) {
    fail Misread.not_whole_euros
  }

  euros = digits.to_int() else fail Misread.out_of_range
  if number != digits and number != euros.with_commas() { fail Misread.not_whole_euros }
  Price.of(euros) else fail Misread.out_of_range
}

// A set of offers can cost more than any one price.
pub fn show(euros: Int) -> Text { "€{euros.with_commas()}" }

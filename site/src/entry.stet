// Reads numbers as people type them, such as "1,000", "0.5%" and "$12".
import ./study { Budget, Frequency, Headcount, Percent, QuestionCount, Rate, Usd }

// A comma is only taken between thousands, so that "1,5" is never read as 15.
fn plain_digits(typed: Str) -> Text? {
  text = typed.trim()
  digits = text.replace(",", "")
  if digits == text { return digits }
  unsigned = text.strip_prefix("+") else text
  if digits.with_commas() == text and unsigned[0] is '1'..='9' { digits } else { none }
}

pub fn headcount(typed: Str) -> Headcount? { Headcount.of(try (try plain_digits(typed)).to_int()) }

pub fn questions(typed: Str) -> QuestionCount? { QuestionCount.of(try typed.trim().to_int()) }

pub fn frequency(typed: Str) -> Frequency? {
  number = typed.trim().strip_suffix("%") else typed
  Frequency.of(try Percent.read(number.trim()))
}

fn dollars(typed: Str) -> Usd? {
  number = typed.trim().strip_prefix("$") else typed
  Usd.read(try plain_digits(number))
}

pub fn rate(typed: Str) -> Rate? { Rate.of(try dollars(typed)) }

// These two may be left blank, which reads as `some(none)`.
pub fn budget(typed: Str) -> Budget?? {
  if typed.is_blank() { some(none) } else { some(some(try Budget.of(try dollars(typed)))) }
}

pub fn least_target(typed: Str) -> Headcount?? {
  if typed.is_blank() { some(none) } else { some(some(try headcount(typed))) }
}

expect headcount(each("1000", " 1,000 ")) == 1000
expect headcount(each("", "0", "-5", "1,5", "0,500", "2.5", "100001", "many")) is none
expect frequency(each("0.5", ".5", "0.50 %")) == 0.5
expect frequency(each("", "%", "-1", "100.01", "0.001", "0,5")) is none
expect rate(each("$12", "12.00")) == 12
expect rate(each("$", "-1", "0.005", "1,000.01")) is none
expect rate("+0,400") is none
expect questions("200") == 200 and questions("201") is none
expect budget(each("", " ")) is some(none) and least_target(each("", " ")) is some(none)
expect budget("0.01") == some(0.01) and budget("$100,000,000.00") == some(100_000_000)
expect budget(each("$", "0", "-1", "0.005", "4,50", "100,000,000.01", "lots")) is none
expect least_target("1") == some(1) and least_target("100,000") == some(100_000)
expect least_target(each("0", "-5", "2.5", "1,5", "100001", "few")) is none

test "a number reads back as its field shows it" (count: Headcount, share: Frequency, price: Rate) {
  expect headcount(count.with_commas()) == count
  expect frequency(share.text().without_trailing_zeros()) == share
  expect rate(price.text()) == price and rate("${price.text().with_commas()}") == price
}

test "an entry with a comma is read only if that marks its thousands" {
  for sign in ["", "+", "-"] {
    for lead in ["", "0", "00", "01", "1", "10", "100", "0,001", ".1", "0.1", "1e0"] {
      for rest in ["", "0", "4", "40", "000", "001", "400", "4000", "000e-3"] {
        typed = "{sign}{lead},{rest}"
        is_thousands = sign != "-" and lead is "1" | "10" | "100" and rest.cut('e').0.size == 3
        meant = if is_thousands { "{lead}{rest}" } else { "no number" }
        expect (typed, headcount(typed), rate(typed)) == (typed, headcount(meant), rate(meant))
        expect frequency(typed) is none and questions(typed) is none
      }
    }
  }
}

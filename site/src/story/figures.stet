// Reads and writes numbers as founders do, such as "5,000,000", "$2.5m" and "12.5%".
import ../rules/units { dollar, max_money }

pub table Currency | symbol: Str {
  dollars          | "$"
  pounds           | "£"
  euros            | "€"
}

table Magnitude | suffix: Str | size: Int {
  billion       | "b"         | 1_000_000_000
  million       | "m"         | 1_000_000
  thousand      | "k"         | 1_000
  one           | ""          | 1
}

// Commas have to mark off thousands, so that "1,5m" is never taken for 15m, nor "0,250m" for 250m.
fn without_commas(digits: Str) -> Text? {
  groups = digits.split(',').list()
  if groups.size == 1 { return digits }
  if not (1 <= groups[0].size <= 3) or groups[0].starts_with("0") { return none }
  if groups[1..].any(group => group.size != 3) { return none }
  groups.join("")
}

// Reads a number and multiplies it by `unit`. It's none unless that gives a whole number.
pub fn read_number(word: Str, unit: Int) -> i128? {
  require 1 <= unit <= dollar

  magnitude = try Magnitude.all.first_where(it => word.ends_with(it.suffix))
  (before_point, after_point) = (try word.strip_suffix(magnitude.suffix)).cut('.')
  fraction = after_point else ""
  digits = "{try without_commas(before_point)}{fraction}"

  // The largest amount has 19 digits when it's written to six places.
  if digits.size > 19 or fraction.size > 18 { return none }

  scaled = i128(try digits.parse_digits(10)) * magnitude.size * unit
  divisor = 10.pow(fraction.size)
  if scaled % divisor == 0 { scaled / divisor } else { none }
}

// The same for shares or money, except that it's also none if the point may mark thousands.
pub fn read_quantity(word: Str, unit: Int) -> i128? {
  if may_be_thousands(word) { none } else { read_number(word, unit) }
}

// Much of Europe writes "500.000" for 500,000.
pub fn may_be_thousands(word: Str) -> Bool {
  word.cut('.') is (before, some(after))
    and 1 <= before.size <= 3
    and not before.starts_with("0")
    and after.size == 3
    and after.parse_digits(10) is not none
}

// Writes `number` with a point before its last `places` digits, and drops the zeros at the end but
// for the first `kept` places.
fn decimal(number: i128, places: Int, kept: Int) -> Text {
  require number >= 0

  var fraction = Int(number % 10.pow(places)).zero_pad(places)
  while fraction.size > kept and fraction.ends_with("0") { fraction.truncate(fraction.size - 1) }
  units = with_commas(number / 10.pow(places))
  if fraction.is_empty() { units } else { "{units}.{fraction}" }
}

// A grant's cost can be more dollars than an Int holds.
fn with_commas(number: i128) -> Text {
  if Int.of(number) is some(small) { return small.with_commas() }
  "{with_commas(number / 1_000)},{Int(number % 1_000).zero_pad(3)}"
}

pub fn shares(count: Int) -> Text {
  if count == 1 { "1 share" } else { "{count.with_commas()} shares" }
}

// These three take hundredths of a percentage point.
pub fn stake(hundredths: Int) -> Text { "{points(hundredths)}%" }
pub fn points(hundredths: Int) -> Text { decimal(hundredths.abs(), 2, 2) }
pub fn percent(hundredths: Int) -> Text { "{decimal(hundredths, 2, 0)}%" }

pub fn multiple(hundredths: Int) -> Text { "{decimal(hundredths, 2, 0)}x" }

pub fn change(hundredths: Int) -> Text {
  sign = if hundredths < 0 { "−" } else if hundredths > 0 { "+" } else { "" }
  "{sign}{points(hundredths)}"
}

// A share's price in full, so that anyone can check a count of shares with a calculator.
pub fn Currency.price(self, price: i128) -> Text {
  // Only a cap that's far above the round, or an exercise price near the limit, can give this.
  if price > max_money { return "over {@amount(max_money)}" }
  "{@symbol}{decimal(Int(price), 6, 2)}"
}

// An amount to two decimal places of its magnitude, such as "$1.25m".
pub fn Currency.amount(self, amount: i128) -> Text {
  for magnitude in Magnitude.all {
    hundredth = magnitude.size * dollar / 100

    // An amount that would round up to "1,000k" belongs to the next magnitude.
    if magnitude != :one and amount >= 100 * hundredth - hundredth / 2_000 {
      hundredths = Int((amount + hundredth / 2) / hundredth)
      return "{@symbol}{decimal(hundredths, 2, 0)}{magnitude.suffix}"
    }
  }

  cents = (Int(amount) + dollar / 200) / (dollar / 100)
  "{@symbol}{decimal(cents, 2, if cents % 100 == 0 { 0 } else { 2 })}"
}

// An amount with nothing rounded off, such as "$7,830" or "$0.40".
pub fn Currency.exactly(self, amount: i128) -> Text {
  "{@symbol}{decimal(amount, 6, if amount % dollar == 0 { 0 } else { 2 })}"
}

// An amount to the nearest dollar, such as "$1,250,000".
pub fn Currency.in_full(self, amount: i128) -> Text {
  "{@symbol}{Int((amount + dollar / 2) / dollar).with_commas()}"
}

// An amount with both of its decimal places, such as "$4,100,000.00".
pub fn Currency.to_the_cent(self, cents: i128) -> Text {
  // Preferences can add up to more cents than an Int holds, though not to more dollars.
  "{@symbol}{Int(cents / 100).with_commas()}.{Int(cents % 100).zero_pad(2)}"
}

// Every quantity in the rules is a whole number, so no sum depends on floating point.

// Money is counted in millionths, since a share's price is quoted to six decimal places.
pub const dollar = 1_000_000
pub const cent = dollar / 100

// Percentages are counted in hundredths of a point, so this is 100%.
pub const whole = 10_000

// These two limits keep every product within an i128.
pub const max_money = 1_000_000_000_000 * dollar
pub const max_shares = 1_000_000_000_000

pub type Money = Int where 1 <= it <= max_money
pub type Cents = Int where 1 <= it <= max_money / cent
pub type Shares = Int where 0 <= it <= max_shares

// A discount or a pool's target. At 100%, either would give away the whole company.
pub type Percent = Int where 0 <= it < whole

pub fn divide_up(amount: i128, divisor: i128) -> i128 {
  require amount >= 0, divisor > 0
  claim (result - 1) * divisor < amount <= result * divisor

  if amount % divisor == 0 { amount / divisor } else { amount / divisor + 1 }
}

// What `part` is of `total`, to the nearest hundredth of a point.
pub fn percent_of(part: i128, total: i128) -> i128 {
  require part >= 0, total > 0
  claim (2 * result - 1) * total <= 2 * part * whole < (2 * result + 1) * total

  (2 * part * whole + total) / (2 * total)
}

expect divide_up(6, 3) == 2 and divide_up(7, 3) == 3 and divide_up(0, 3) == 0
expect percent_of(1, 3) == 33_33 and percent_of(2, 3) == 66_67 and percent_of(5, 5) == whole

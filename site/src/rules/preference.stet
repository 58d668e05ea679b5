// What a round's money is promised if the company is sold.

// This is counted in hundredths, so 150 is 1.5x.
pub type Multiple = Int where 0 <= it <= 10_00

pub data Preference {
  multiple: Multiple = 1_00,
  is_senior: Bool = false,
  is_participating: Bool = false,
}

pub const plain_preference = Preference {}

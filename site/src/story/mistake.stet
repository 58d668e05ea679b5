// Why a line is left out. wording.stet puts each reason into words.
import ../rules/refusal { Refusal }

// A mistake is in how a line is written or placed. A refusal is of what it asks for.
pub type Fault = mistake(Mistake) | refused(Refusal)

pub type Mistake =
  // The line, or a part of it, can't be read.
  | unknown_line
  | bad_holding
  | bad_investment
  | bad_terms
  | bad_valuation
  | bad_preference
  | bad_sale
  | bad_count
  | bad_amount
  | bad_percent
  | bad_multiple
  | bad_exercise_price
  | may_be_thousands(digits: Text)
  | other_currency
  | part_of_a_cent
  | priced_shares
  | priced_pool
  // Its name won't do.
  | no_name
  | second_pool
  | mentions_the_pool
  | pool_invests
  // It's in the wrong place.
  | investment_outside_a_round
  | preference_outside_a_round
  | not_for_a_round
  | second_target
  | second_preference
  | under_a_left_out_line
  | under_a_commented_round

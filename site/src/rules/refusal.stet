import ./cap_table { Holder }
import ./units { Shares }

// The parts of the company that some terms promise, in hundredths of a point.
pub data Promises { new_money: i128 = 0, pool: i128 = 0, early: i128 = 0 }

// Why an event can't happen. An event that's refused changes nothing.
pub type Refusal =
  | whole_company(Promises)
  | free_shares
  | no_shares_yet
  | only_the_pool
  | already_holds(Holder)
  | no_investors
  | buys_no_share(investor: Text)
  | price_too_low
  | conversion_too_cheap(investor: Text)
  | too_much_money
  | too_many_shares
  | pool_too_small(left: Shares)

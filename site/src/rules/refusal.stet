import ./units { Shares }

// Why an event can't happen. An event that's refused changes nothing.
pub type Refusal = too_many_shares | pool_too_small(left: Shares)

// The grants that a sale leaves unexercised, which might not be if a share got more.
import big { Integer }
import ./units { Shares }
import ./waterfall { Lot, Surplus, zero }

// One such grant, and what it and all those before it would add to a surplus.
data Step { cost: Integer, options: Shares, added: Surplus }

// The cheapest grant comes first.
pub type Unexercised { steps: List<Step> }

pub fn Unexercised.new(lots: [Lot]) -> Unexercised {
  grants = lots.filter_map(lot => {
    some(:grant(grant)) = lot.origin else return none
    if lot.stance == :opted_out { (grant.price, lot.cost, lot.shares) } else { none }
  })

  var steps = List<Step>(), added = Surplus { money: zero, shares: 0 }
  for (_, cost, options) in grants.sorted_by(((price, _, _)) => price) {
    added = added.plus(Surplus { money: cost, shares: options })
    steps.push(Step { cost, options, added })
  }

  Unexercised { steps }
}

// A larger surplus, once it's joined by each grant that would gain by it. Each one lowers what a
// share gets, so after the first that wouldn't gain, none would.
pub fn Unexercised.join(self, surplus: Surplus) -> Surplus {
  count = @steps.partition_point(step => {
    Surplus { money, shares } = surplus.plus(step.added)
    money.mul_int(step.options).compare(step.cost.mul_int(shares)) > 0
  })

  if count == 0 { surplus } else { surplus.plus(@steps[count - 1].added) }
}

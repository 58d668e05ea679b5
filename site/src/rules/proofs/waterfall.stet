// The arithmetic behind the rules in waterfall.stet.
part of waterfall

// Partway through the choices, each lot that has opted out is content with that.
spec fn is_under_way(lots: [Lot], price: Int, money: Int, shares: Int) -> Bool {
  money == price + costs_paid(lots) - lots.sum(lot => lot.due_taken())
    and shares == lots.sum(lot => lot.shares_taken())
    and every lot in lots {
      lot.stance != :opted_out or money * lot.shares <= lot.exact_hurdle() * shares
    }
}

spec fn keeps_its_shares(lot: Lot, money: Int, shares: Int) -> Bool {
  lot.stance != :opted_in or money * lot.shares > lot.exact_hurdle() * shares
}

proof fn none_turns_back(lots: [Lot], at: Int, price: Int, money: Int, shares: Int) {
  require 0 <= at < lots.size,
    lots[at].stance == :opted_in,
    is_under_way(lots, price, money, shares)
  require money * lots[at].shares <= lots[at].exact_hurdle() * shares

  spec turned = lots.with_item_at(at, Lot { ..lots[at], stance: :opted_out })
  claim is_under_way(turned, price, money - lots[at].exact_hurdle(), shares - lots[at].shares)

  (due, held) = (lots[at].exact_hurdle(), lots[at].shares)
  prove every lot in lots {
    if money * lot.shares <= lot.exact_hurdle() * shares {
      (money - due) * lot.shares <= lot.exact_hurdle() * (shares - held)
    }
  } by {
    a_share_gets_no_more(money, shares, due, held, lot.exact_hurdle(), lot.shares)
  }
}

proof fn a_share_gets_no_more(
  money: Int,
  shares: Int,
  due: Int,
  held: Int,
  other_due: Int,
  other_held: Int,
) {
  require 0 <= held <= shares, due >= 0, other_due >= 0, other_held >= 0
  require money * held <= due * shares, money * other_held <= other_due * shares
  claim (money - due) * other_held <= other_due * (shares - held)

  prove money * other_held * (shares - held) <= other_due * shares * (shares - held)
}

proof fn each_rank_adds_its_weight(lots: [Lot], rank: Int) {
  require rank > shares_rank
  claim lots.sum(lot => lot.exact_owed_above(rank - 1))
    == lots.sum(lot => lot.exact_owed_above(rank)) + lots.sum(lot => lot.exact_weight_at(rank))
}

proof fn pay_adds_up(level: Level, lots: [Lot]) {
  claim lots.sum(lot => level.exact_pay(lot))
    == lots.sum(lot => lot.exact_owed_above(level.rank)) * level.weight.value()
      + lots.sum(lot => lot.exact_weight_at(level.rank)) * level.left.value()

  if lots.size > 0 { pay_adds_up(level, lots[..lots.size - 1]) }
}

proof fn net_adds_up(level: Level, lots: [Lot], price: Int) {
  require level.is_reached(lots, price + costs_paid(lots))
  claim lots.sum(lot => level.exact_net(lot)) == price * level.weight.value()

  pay_adds_up(level, lots)
  costs_come_off(level, lots)
}

proof fn costs_come_off(level: Level, lots: [Lot]) {
  claim lots.sum(lot => level.exact_net(lot))
    == lots.sum(lot => level.exact_pay(lot)) - costs_paid(lots) * level.weight.value()

  if lots.size > 0 { costs_come_off(level, lots[..lots.size - 1]) }
}

proof fn loses_nothing(waterfall: Waterfall, price: Int, lot: Lot) {
  require waterfall.divides(price), waterfall.surplus.justifies(lot)

  spec level = waterfall.level
  claim level.exact_net(lot) >= 0
  claim if lot.stance == :opted_in { level.exact_net(lot) > lot.due() * level.weight.value() }

  shares_are_reached_if_there_is_a_surplus(
    level,
    waterfall.lots,
    price + costs_paid(waterfall.lots),
  )
}

proof fn shares_are_reached_if_there_is_a_surplus(level: Level, lots: [Lot], price: Int) {
  require level.is_reached(lots, price)

  spec surplus = price - lots.sum(lot => lot.due_taken())
  claim (level.rank == shares_rank) == (surplus > 0)
  claim if surplus > 0 {
    level.left.value() == surplus and level.weight.value() == lots.sum(lot => lot.shares_taken())
  }

  if level.rank > shares_rank { each_rank_adds_its_weight(lots, level.rank) }
}

proof fn there_is_a_surplus_past_the_total(waterfall: Waterfall, price: Int) {
  require waterfall.divides(price)
  claim (waterfall.surplus.money.value() > 0) == (price > waterfall.lots.sum(lot => lot.due()))

  (lots, money, shares) =
    (waterfall.lots, waterfall.surplus.money.value(), waterfall.surplus.shares)
  if money > 0 { shares_get_more_than_was_given_up(lots, waterfall.surplus) }
}

proof fn shares_get_more_than_was_given_up(lots: [Lot], surplus: Surplus) {
  require surplus.money.value() > 0, every lot in lots { surplus.justifies(lot) }

  spec given_up = lots.sum(lot => lot.due()) - lots.sum(lot => lot.due_taken()) + costs_paid(lots)
  claim given_up * surplus.shares <= surplus.money.value() * lots.sum(lot => lot.shares_taken())
  claim given_up == 0
    or given_up * surplus.shares < surplus.money.value() * lots.sum(lot => lot.shares_taken())

  if lots.size > 0 {
    shares_get_more_than_was_given_up(lots[..lots.size - 1], surplus)
  }
}

spec fn is_paid_as_its_level_says(level: Level, lot: Lot) -> Bool {
  in_full = lot.due_taken() * level.weight.value()
  if level.rank == shares_rank {
    level.exact_pay(lot) == in_full + lot.shares_taken() * level.left.value()
  } else {
    0 <= level.exact_pay(lot) <= in_full
  }
}

proof fn pay_by_level(level: Level, lot: Lot) {
  require level.rank >= shares_rank, level.left.value() > 0
  require level.rank == shares_rank or level.left.value() <= level.weight.value()
  claim is_paid_as_its_level_says(level, lot)
}

proof fn is_no_more(low: Int, low_scale: Int, between: Int, high: Int, high_scale: Int) {
  require low_scale > 0, high_scale > 0, low <= between * low_scale, between * high_scale <= high
  claim low * high_scale <= high * low_scale
}

proof fn loses_no_more_than_the_shortfall(level: Level, lots: [Lot], price: Int, at: Int) {
  require level.is_reached(lots, price), 0 <= at < lots.size

  spec shortfall = max(0, lots.sum(lot => lot.due_taken()) - price)
  claim level.exact_pay(lots[at]) >= (lots[at].due_taken() - shortfall) * level.weight.value()

  if level.rank > shares_rank {
    pay_adds_up(level, lots)
    others = lots.without(at)
    sum_without(lots, at, lot => lot.due_taken())
    none_is_overpaid(level, others)
  }
}

proof fn none_is_overpaid(level: Level, lots: [Lot]) {
  require level.rank > shares_rank, 0 < level.left.value() <= level.weight.value()
  claim lots.sum(lot => level.exact_pay(lot))
    <= lots.sum(lot => lot.due_taken()) * level.weight.value()

  if lots.last() is some(last) {
    none_is_overpaid(level, lots[..lots.size - 1])
    pay_by_level(level, last)
  }
}

proof fn total_is_no_less(level: Level, lots: [Lot], before: [Lot]) {
  require level.pays_no_less(lots, before)
  claim lots.sum(lot => level.exact_net(lot)) >= before.sum(lot => level.exact_net(lot))

  if lots.size > 0 {
    total_is_no_less(level, lots[..lots.size - 1], before[..lots.size - 1])
  }
}

// Lots that change their choices for the better can only lower what a share gets.
proof fn changes_only_lower_a_share(level: Level, lots: [Lot], before: [Lot], price: Int) {
  require level.is_reached(lots, price + costs_paid(lots)), level.pays_no_less(lots, before)
  require level.rank == shares_rank

  spec money = price + costs_paid(before) - before.sum(lot => lot.due_taken())
  claim before.sum(lot => lot.shares_taken()) * level.left.value() <= money * level.weight.value()

  net_adds_up(level, lots, price)
  total_is_no_less(level, lots, before)
  pay_adds_up(level, before)
  costs_come_off(level, before)
  prove before.sum(lot => lot.exact_owed_above(level.rank)) == before.sum(lot => lot.due_taken())
  prove before.sum(lot => lot.exact_weight_at(level.rank)) == before.sum(lot => lot.shares_taken())
}

// A share gets `left` ÷ `weight`, once these `held` ones have joined the rest.
proof fn shares_miss_the_hurdle(
  money: Int,
  shares: Int,
  hurdle: Int,
  held: Int,
  left: Int,
  weight: Int,
) {
  require shares >= 0, hurdle >= 0, held >= 0, left > 0, weight > 0
  require money * held <= hurdle * shares, (shares + held) * left <= (money + hurdle) * weight
  claim held * left <= (hurdle + min(0, money)) * weight

  if money > 0 and held > 0 {
    prove held * (shares + held) * left <= held * (money + hurdle) * weight
  }
}

proof fn shares_would_get_no_more(
  waterfall: Waterfall,
  price: Int,
  at: Int,
  others: [Lot],
  other: Level,
) {
  require waterfall.divides(price),
    0 <= at < waterfall.lots.size,
    waterfall.lots[at].stance == :opted_out

  spec lot = waterfall.lots[at]
  spec switched = Lot { ..lot, stance: :opted_in }

  require other.is_reached(others, price + costs_paid(others))
  require other.pays_no_less(others, waterfall.lots.with_item_at(at, switched))

  claim other.exact_net(switched) * waterfall.level.weight.value()
    <= waterfall.level.exact_net(lot) * other.weight.value()

  (level, money, shares) =
    (waterfall.level, waterfall.surplus.money.value(), waterfall.surplus.shares)
  pay_by_level(other, switched)
  pay_by_level(level, lot)
  loses_no_more_than_the_shortfall(level, waterfall.lots, price + costs_paid(waterfall.lots), at)
  prove waterfall.surplus.justifies(lot)
  if other.rank == shares_rank {
    before = waterfall.lots.with_item_at(at, switched)
    changes_only_lower_a_share(other, others, before, price)
    prove before.sum(it => it.shares_taken()) == shares + lot.shares
    prove costs_paid(before) == costs_paid(waterfall.lots) + lot.cost.value()
    prove before.sum(it => it.due_taken()) == waterfall.lots.sum(it => it.due_taken()) - lot.due()
    prove price + costs_paid(before) - before.sum(it => it.due_taken())
      == money + lot.exact_hurdle()
    (left, weight) = (other.left.value(), other.weight.value())
    prove (shares + lot.shares) * left <= (money + lot.exact_hurdle()) * weight
    shares_miss_the_hurdle(money, shares, lot.exact_hurdle(), lot.shares, left, weight)
    is_no_more(
      other.exact_net(switched),
      weight,
      lot.due() + min(0, money),
      level.exact_net(lot),
      level.weight.value(),
    )
  } else {
    is_no_more(
      other.exact_net(switched),
      other.weight.value(),
      0,
      level.exact_net(lot),
      level.weight.value(),
    )
  }
}

// The arithmetic behind the rules in waterfall.stet.
part of waterfall

// Partway through the choices, each lot that has turned to its preference is content with it.
spec fn is_under_way(lots: [Lot], price: Int, money: Int, shares: Int) -> Bool {
  money == price - lots.sum(lot => lot.due_taken())
    and shares == lots.sum(lot => lot.shares_taken())
    and every lot in lots {
      lot.takes != :preference or money * lot.shares <= lot.due() * shares
    }
}

spec fn keeps_its_shares(lot: Lot, money: Int, shares: Int) -> Bool {
  lot.takes != :shares or money * lot.shares > lot.due() * shares
}

proof fn none_turns_back(lots: [Lot], at: Int, price: Int, money: Int, shares: Int) {
  require 0 <= at < lots.size, lots[at].takes == :shares, is_under_way(lots, price, money, shares)
  require money * lots[at].shares <= lots[at].due() * shares

  spec turned = lots.with_item_at(at, Lot { ..lots[at], takes: :preference })
  claim is_under_way(turned, price, money - lots[at].due(), shares - lots[at].shares)

  (due, held) = (lots[at].due(), lots[at].shares)
  prove every lot in lots {
    if money * lot.shares <= lot.due() * shares {
      (money - due) * lot.shares <= lot.due() * (shares - held)
    }
  } by {
    a_share_gets_no_more(money, shares, due, held, lot.due(), lot.shares)
  }
}

proof fn a_share_gets_no_more(
  money: Int,
  shares: Int,
  due: Int,
  held: Int,
  other_due: Int,
  other_held: Int,
) {
  require 0 <= held <= shares, due >= 0, other_due >= 0, other_held >= 0
  require money * held <= due * shares, money * other_held <= other_due * shares
  claim (money - due) * other_held <= other_due * (shares - held)

  prove money * other_held * (shares - held) <= other_due * shares * (shares - held)
}

proof fn each_rank_adds_its_weight(lots: [Lot], rank: Int) {
  require rank > shares_rank
  claim lots.sum(lot => lot.exact_owed_above(rank - 1))
    == lots.sum(lot => lot.exact_owed_above(rank)) + lots.sum(lot => lot.exact_weight_at(rank))
}

proof fn pay_adds_up(level: Level, lots: [Lot]) {
  claim lots.sum(lot => level.exact_pay(lot))
    == lots.sum(lot => lot.exact_owed_above(level.rank)) * level.weight.value()
      + lots.sum(lot => lot.exact_weight_at(level.rank)) * level.left.value()

  if lots.size > 0 { pay_adds_up(level, lots[..lots.size - 1]) }
}

proof fn shares_are_reached_if_there_is_a_surplus(level: Level, lots: [Lot], price: Int) {
  require level.is_reached(lots, price)

  spec surplus = price - lots.sum(lot => lot.due_taken())
  claim (level.rank == shares_rank) == (surplus > 0)
  claim if surplus > 0 {
    level.left.value() == surplus and level.weight.value() == lots.sum(lot => lot.shares_taken())
  }

  if level.rank > shares_rank { each_rank_adds_its_weight(lots, level.rank) }
}

proof fn there_is_a_surplus_past_the_total(waterfall: Waterfall, price: Int) {
  require waterfall.divides(price)
  claim (waterfall.surplus.money.value() > 0) == (price > waterfall.lots.sum(lot => lot.due()))

  (lots, money, shares) =
    (waterfall.lots, waterfall.surplus.money.value(), waterfall.surplus.shares)
  if money > 0 { shares_get_more_than_was_given_up(lots, waterfall.surplus) }
}

proof fn shares_get_more_than_was_given_up(lots: [Lot], surplus: Surplus) {
  require surplus.money.value() > 0, every lot in lots { surplus.justifies(lot) }

  spec given_up = lots.sum(lot => lot.due()) - lots.sum(lot => lot.due_taken())
  claim given_up * surplus.shares <= surplus.money.value() * lots.sum(lot => lot.shares_taken())
  claim given_up == 0
    or given_up * surplus.shares < surplus.money.value() * lots.sum(lot => lot.shares_taken())

  if lots.size > 0 {
    shares_get_more_than_was_given_up(lots[..lots.size - 1], surplus)
  }
}

spec fn is_paid_as_its_level_says(level: Level, lot: Lot) -> Bool {
  in_full = lot.due_taken() * level.weight.value()
  if level.rank == shares_rank {
    level.exact_pay(lot) == in_full + lot.shares_taken() * level.left.value()
  } else {
    0 <= level.exact_pay(lot) <= in_full
  }
}

proof fn pay_by_level(level: Level, lot: Lot) {
  require level.rank >= shares_rank, level.left.value() > 0
  require level.rank == shares_rank or level.left.value() <= level.weight.value()
  claim is_paid_as_its_level_says(level, lot)
}

proof fn is_no_more(low: Int, low_scale: Int, between: Int, high: Int, high_scale: Int) {
  require low_scale > 0, high_scale > 0, low <= between * low_scale, between * high_scale <= high
  claim low * high_scale <= high * low_scale
}

proof fn loses_no_more_than_the_shortfall(level: Level, lots: [Lot], price: Int, at: Int) {
  require level.is_reached(lots, price), 0 <= at < lots.size

  spec shortfall = max(0, lots.sum(lot => lot.due_taken()) - price)
  claim level.exact_pay(lots[at]) >= (lots[at].due_taken() - shortfall) * level.weight.value()

  if level.rank > shares_rank {
    level.pays_out_the_price(lots, price)
    others = lots.without(at)
    sum_without(lots, at, lot => lot.due_taken())
    none_is_overpaid(level, others)
  }
}

proof fn none_is_overpaid(level: Level, lots: [Lot]) {
  require level.rank > shares_rank, 0 < level.left.value() <= level.weight.value()
  claim lots.sum(lot => level.exact_pay(lot))
    <= lots.sum(lot => lot.due_taken()) * level.weight.value()

  if lots.last() is some(last) {
    none_is_overpaid(level, lots[..lots.size - 1])
    pay_by_level(level, last)
  }
}

proof fn shares_would_get_no_more(waterfall: Waterfall, price: Int, at: Int, other: Level) {
  require waterfall.divides(price),
    0 <= at < waterfall.lots.size,
    waterfall.lots[at].takes == :preference

  spec lot = waterfall.lots[at]
  spec switched = Lot { ..lot, takes: :shares }

  require other.is_reached(waterfall.lots.with_item_at(at, switched), price)

  claim other.exact_pay(switched) * waterfall.level.weight.value()
    <= waterfall.level.exact_pay(lot) * other.weight.value()

  (level, money, shares) =
    (waterfall.level, waterfall.surplus.money.value(), waterfall.surplus.shares)
  shares_are_reached_if_there_is_a_surplus(other, waterfall.lots.with_item_at(at, switched), price)
  pay_by_level(other, switched)
  pay_by_level(level, lot)
  loses_no_more_than_the_shortfall(level, waterfall.lots, price, at)
  prove waterfall.surplus.justifies(lot)
  if other.rank == shares_rank {
    prove other.left.value() == money + lot.due() and other.weight.value() == shares + lot.shares
    sure_of = lot.due() + min(0, money)
    prove lot.shares * (money + lot.due()) <= sure_of * (shares + lot.shares)
    is_no_more(
      other.exact_pay(switched),
      other.weight.value(),
      sure_of,
      level.exact_pay(lot),
      level.weight.value(),
    )
  } else {
    is_no_more(
      other.exact_pay(switched),
      other.weight.value(),
      0,
      level.exact_pay(lot),
      level.weight.value(),
    )
  }
}

// Pours a sale's price through the preferences, rank by rank, and what's left onto the shares.
//
// Nothing is rounded here. Every amount is in a unit that the caller chooses, which may have to be
// so small that a count of them outgrows an i128.
import big { Integer }
import ./event { PricedGrant }
import ./units { Money, Shares }

part proofs/waterfall

// A higher rank is paid sooner. The rounds have those from 0 up, and these two come after them.
const extra_rank = -1
const shares_rank = -2

pub const zero = Integer.from_int(0)

// Whether a lot's shares take part in the sale.
pub type Stance =
  // It has nothing to give up for them. These are plain shares, or a participating investment,
  // which keeps its preference too.
  | always_in
  // An investment gives up its preference for them, or a grant is exercised.
  | opted_in
  // An investment takes its preference instead, or a grant isn't exercised.
  | opted_out

pub type Origin = investment(line: Int, money: Money) | grant(PricedGrant)

// One investment line or priced grant, or the shares that someone has apart from those, which have
// no `origin`. Its preference is `ranked`, which is paid at its `rank`, and a discount's `extra`.
//
// To opt in it pays its `cost`, which joins the money that goes to the shares. Only a grant has a
// cost, and only an investment has a preference.
pub data Lot {
  holder: Text,
  origin: Origin? = none,
  shares: Shares,
  rank: Size = 0,
  ranked: Integer = zero,
  extra: Integer = zero,
  cost: Integer = zero,
  stance: Stance,
} where not ranked.negative and not extra.negative and not cost.negative

pub fn Lot.preference(self) -> Integer {
  claim result.value() == @due()

  @ranked.add(@extra)
}

// What its shares have to beat. It's also what the surplus loses if the lot gives them up.
fn Lot.hurdle(self) -> Integer {
  claim result.value() == @exact_hurdle()

  @preference().add(@cost)
}

pub fn Lot.shares_taken(self) -> Shares {
  if @stance == :opted_out { 0 } else { @shares }
}

// What it's owed at one rank, by which that rank's money is divided.
fn Lot.weight_at(self, rank: Int) -> Integer {
  claim result.value() == @exact_weight_at(rank)

  if rank == shares_rank { return Integer.from_int(@shares_taken()) }
  if @stance == :opted_in { return zero }
  if rank == @rank { @ranked } else if rank == extra_rank { @extra } else { zero }
}

fn Lot.owed_above(self, rank: Int) -> Integer {
  claim result.value() == @exact_owed_above(rank)

  if @stance == :opted_in { return zero }
  if rank < extra_rank { @preference() } else if rank < @rank { @ranked } else { zero }
}

// What's left after the preferences that are taken, with the costs that are paid, and who shares
// it. The money may be negative.
pub data Surplus { money: Integer, shares: Shares }

// The money runs out at `rank`, where what's `left` is divided among lots of this total `weight`.
pub data Level { rank: Int, left: Integer, weight: Integer }

pub data Waterfall { lots: List<Lot>, surplus: Surplus, level: Level }

// What a lot gets after its cost, times `weight`.
pub fn Level.pays(self, lot: Lot) -> Integer {
  claim result.value() == @exact_net(lot)

  var fixed = lot.owed_above(@rank)
  if lot.stance == :opted_in { fixed = fixed.sub(lot.cost) }
  fixed.mul(@weight).add(lot.weight_at(@rank).mul(@left))
}

// Each lot arrives with its shares in.
pub fn pour(price: Integer, take lots: List<Lot>) -> Waterfall {
  require price.sign() > 0
  require lots.any(lot => lot.shares > 0), lots.all(lot => lot.stance != :opted_out)
  claim are_decided(result.lots, old lots) and result.divides(price.value())

  surplus = choose(edit lots, price)
  level = level_reached(lots, with_costs(price, lots))
  Waterfall { lots, surplus, level }
}

fn with_costs(price: Integer, lots: [Lot]) -> Integer {
  claim result.value() == price.value() + costs_paid(lots)

  var money = price
  for lot in lots {
    if lot.stance == :opted_in { money = money.add(lot.cost) }
  }

  money
}

// A lot that opts out only lowers what a share gets, so none ever has to turn back.
fn choose(edit lots: List<Lot>, price: Integer) -> Surplus {
  proved require every lot in lots { lot.stance != :opted_out }
  claim are_decided(lots, old lots) and result.is_left_by(lots, price.value())
  claim every lot in lots { result.justifies(lot) }

  var money = with_costs(price, lots), shares = lots.sum(lot => Int(lot.shares))
  for done, lot in lots {
    invariant money.value()
      == price.value() + costs_paid(lots) - lots[..done].sum(it => it.due_taken())

    if lot.stance == :always_in { money = money.sub(lot.preference()) }
  }

  var is_settled = false
  while not is_settled {
    invariant are_decided(lots, old lots)
      and is_under_way(lots, price.value(), money.value(), shares)
    invariant if is_settled {
      every lot in lots { keeps_its_shares(lot, money.value(), shares) }
    }

    is_settled = true
    for i in 0..lots.size {
      invariant are_decided(lots, old lots)
        and is_under_way(lots, price.value(), money.value(), shares)
      invariant if is_settled {
        every lot in lots[..i] { keeps_its_shares(lot, money.value(), shares) }
      }

      if lots[i].stance != :opted_in { continue }
      (hurdle, held) = (lots[i].hurdle(), lots[i].shares)
      if money.mul_int(held).compare(hurdle.mul_int(shares)) > 0 { continue }
      proof none_turns_back(lots, i, price.value(), money.value(), shares)
      lots[i].stance = :opted_out
      money = money.sub(hurdle)
      shares -= held
      is_settled = false
    }
  }

  Surplus { money, shares }
}

fn level_reached(lots: [Lot], price: Integer) -> Level {
  proved require price.value() > 0
  proved require lots.sum(lot => lot.shares_taken()) > 0
    or price.value() <= lots.sum(lot => lot.due_taken())
  claim result.is_reached(lots, price.value())

  var rank = lots.map(lot => Int(lot.rank)).max() else 0
  var left = price
  loop {
    invariant rank >= shares_rank and left.value() > 0
    invariant left.value() == price.value() - lots.sum(lot => lot.exact_owed_above(rank))

    weight = total_weight_at(lots, rank)
    if rank == shares_rank or left.compare(weight) <= 0 { return Level { rank, left, weight } }
    proof each_rank_adds_its_weight(lots, rank)
    left = left.sub(weight)
    rank -= 1
  }
}

fn total_weight_at(lots: [Lot], rank: Int) -> Integer {
  claim result.value() == lots.sum(lot => lot.exact_weight_at(rank))

  var total = zero
  for lot in lots {
    if rank < 0 or lot.rank == rank { total = total.add(lot.weight_at(rank)) }
  }

  total
}

pub fn Surplus.plus(self, other: Surplus) -> Surplus {
  Surplus { money: @money.add(other.money), shares: @shares + other.shares }
}

// The surplus that a lot's shares would have their part of, if it alone opted in.
pub fn Surplus.with_shares_of(self, lot: Lot) -> Surplus {
  if lot.stance != :opted_out { return self }
  @plus(Surplus { money: lot.hurdle(), shares: lot.shares })
}

// These are the same figures for claims, which count in plain numbers.
pub spec fn Lot.due(self) -> Int {
  claim result >= 0

  @ranked.value() + @extra.value()
}

pub spec fn Lot.due_taken(self) -> Int {
  if @stance == :opted_in { 0 } else { @due() }
}

spec fn Lot.exact_hurdle(self) -> Int {
  claim result >= 0

  @due() + @cost.value()
}

pub spec fn Lot.cost_paid(self) -> Int {
  claim result >= 0

  if @stance == :opted_in { @cost.value() } else { 0 }
}

pub spec fn costs_paid(lots: [Lot]) -> Int { lots.sum(lot => lot.cost_paid()) }

spec fn Lot.exact_weight_at(self, rank: Int) -> Int {
  claim result >= 0

  if rank == shares_rank {
    return if @stance == :opted_out { 0 } else { @shares }
  }

  if @stance == :opted_in { return 0 }
  if rank == extra_rank { @extra.value() } else if rank == @rank { @ranked.value() } else { 0 }
}

spec fn Lot.exact_owed_above(self, rank: Int) -> Int {
  claim result >= 0

  if @stance == :opted_in { return 0 }
  (if @rank > rank { @ranked.value() } else { 0 })
    + if extra_rank > rank { @extra.value() } else { 0 }
}

// The ranks above the level are paid in full, the level in proportion, and those below nothing.
pub spec fn Level.exact_pay(self, lot: Lot) -> Int {
  lot.exact_owed_above(@rank) * @weight.value() + lot.exact_weight_at(@rank) * @left.value()
}

pub spec fn Level.exact_net(self, lot: Lot) -> Int {
  @exact_pay(lot) - lot.cost_paid() * @weight.value()
}

// The money gets as far as this level, and only the shares' can be paid more than its weight.
pub spec fn Level.is_reached(self, lots: [Lot], price: Int) -> Bool {
  @rank >= shares_rank
    and @weight.value() == lots.sum(lot => lot.exact_weight_at(@rank))
    and @left.value() == price - lots.sum(lot => lot.exact_owed_above(@rank))
    and @weight.value() > 0
    and @left.value() > 0
    and (@rank == shares_rank or @left.value() <= @weight.value())
}

spec fn Surplus.is_left_by(self, lots: [Lot], price: Int) -> Bool {
  @money.value() == price + costs_paid(lots) - lots.sum(lot => lot.due_taken())
    and @shares == lots.sum(lot => lot.shares_taken())
}

// A lot opts in only if its shares get more than its preference and its cost.
spec fn Surplus.justifies(self, lot: Lot) -> Bool {
  lot.stance == :always_in
    or (lot.stance == :opted_in) == (@money.value() * lot.shares > lot.exact_hurdle() * @shares)
}

// Nothing changes but the stances, and only those of the lots that have a choice.
pub spec fn are_decided(lots: [Lot], offered: [Lot]) -> Bool {
  lots.size == offered.size and every i, lot in lots {
    lot == Lot { ..offered[i], stance: lot.stance }
      and (lot.stance == :always_in) == (offered[i].stance == :always_in)
  }
}

pub spec fn Waterfall.divides(self, price: Int) -> Bool {
  @surplus.is_left_by(@lots, price)
    and (every lot in @lots { @surplus.justifies(lot) })
    and @level.is_reached(@lots, price + costs_paid(@lots))
}

// The rest is what must never go wrong, in any waterfall that `pour` could give.

// The costs cancel out, and they leave no lot with less than nothing.
pub proof fn Waterfall.pays_out_the_price(self, price: Int) {
  require @divides(price)
  claim @lots.sum(lot => @level.exact_net(lot)) == price * @level.weight.value()
  claim every lot in @lots { @level.exact_net(lot) >= 0 }

  net_adds_up(@level, @lots, price)
  shares_are_reached_if_there_is_a_surplus(@level, @lots, price + costs_paid(@lots))
}

// Either nobody gets more than the preference that they took, and no cost is paid. Or everybody
// gets theirs in full, and the same for each share that takes part, less their own cost.
pub proof fn Waterfall.pays_preferences_first(self, price: Int) {
  require @divides(price)

  spec weight = @level.weight.value()
  claim if price <= @lots.sum(lot => lot.due()) {
    every lot in @lots {
      @level.exact_net(lot) <= lot.due_taken() * weight and lot.cost_paid() == 0
    }
  } else {
    weight == @surplus.shares and @surplus.money.value() > 0 and every lot in @lots {
      @level.exact_net(lot)
        == (lot.due_taken() - lot.cost_paid()) * weight
          + lot.shares_taken() * @surplus.money.value()
    }
  }

  shares_are_reached_if_there_is_a_surplus(@level, @lots, price + costs_paid(@lots))
  there_is_a_surplus_past_the_total(self, price)
}

// If one lot made its other choice, it would get no more from the `other` level that the money
// then reached. That's so whether the rest kept their choices or changed them for the better, as a
// grant might. And one that opts in gets more than its whole preference, after its cost.
pub proof fn Waterfall.leaves_no_regret(self, price: Int, at: Int, others: [Lot], other: Level) {
  require @divides(price), 0 <= at < @lots.size, @lots[at].stance != :always_in

  spec lot = @lots[at]
  spec switched = Lot {
    ..lot,
    stance: if lot.stance == :opted_in { :opted_out } else { :opted_in },
  }

  spec is_possible = other.is_reached(others, price + costs_paid(others))
    and other.pays_no_less(others, @lots.with_item_at(at, switched))
  claim if is_possible {
    other.exact_net(switched) * @level.weight.value()
      <= @level.exact_net(lot) * other.weight.value()
  }

  claim if lot.stance == :opted_in { @level.exact_net(lot) > lot.due() * @level.weight.value() }

  loses_nothing(self, price, lot)
  if is_possible {
    pay_by_level(other, switched)
    if lot.stance == :opted_in {
      is_no_more(
        other.exact_net(switched),
        other.weight.value(),
        lot.due(),
        @level.exact_net(lot),
        @level.weight.value(),
      )
    } else {
      shares_would_get_no_more(self, price, at, others, other)
    }
  }
}

pub spec fn Level.pays_no_less(self, lots: [Lot], before: [Lot]) -> Bool {
  lots.size == before.size and every i, lot in lots { @exact_net(lot) >= @exact_net(before[i]) }
}

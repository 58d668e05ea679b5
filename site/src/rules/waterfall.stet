// Pours a sale's price through the preferences, rank by rank, and what's left onto the shares.
//
// Nothing is rounded here. Every amount is in a unit that the caller chooses, which may have to be
// so small that a count of them outgrows an i128.
import big { Integer }
import ./units { Money, Shares }

// A higher rank is paid sooner. The rounds have those from 0 up, and these two come after them.
const extra_rank = -1
const shares_rank = -2

pub const zero = Integer.from_int(0)

pub type Choice = preference | shares | both

pub data Origin { line: Int, money: Money }

// One investment line, or the shares that someone has apart from those, which have no `origin`.
// Its preference is `ranked`, which is paid at its `rank`, and a discount's `extra`.
pub data Lot {
  holder: Text,
  origin: Origin? = none,
  shares: Shares,
  rank: Size = 0,
  ranked: Integer = zero,
  extra: Integer = zero,
  takes: Choice,
} where not ranked.negative and not extra.negative

pub fn Lot.preference(self) -> Integer { @ranked.add(@extra) }

pub fn Lot.shares_taken(self) -> Shares {
  if @takes == :preference { 0 } else { @shares }
}

// What it's owed at one rank, by which that rank's money is divided.
fn Lot.weight_at(self, rank: Int) -> Integer {
  if rank == shares_rank { return Integer.from_int(@shares_taken()) }
  if @takes == :shares { return zero }
  if rank == @rank { @ranked } else if rank == extra_rank { @extra } else { zero }
}

fn Lot.owed_above(self, rank: Int) -> Integer {
  if @takes == :shares { return zero }
  if rank < extra_rank { @preference() } else if rank < @rank { @ranked } else { zero }
}

// What's left after the preferences that are taken, which may be negative, and who shares it.
pub data Surplus { money: Integer, shares: Shares }

// The money runs out at `rank`, where what's `left` is divided among lots of this total `weight`.
pub data Level { rank: Int, left: Integer, weight: Integer }

pub data Waterfall { lots: List<Lot>, surplus: Surplus, level: Level }

// What a lot is paid, times `weight`.
pub fn Level.pays(self, lot: Lot) -> Integer {
  lot.owed_above(@rank).mul(@weight).add(lot.weight_at(@rank).mul(@left))
}

// Each lot arrives taking its shares, or both if it's participating.
pub fn pour(price: Integer, take lots: List<Lot>) -> Waterfall {
  require price.sign() > 0
  require lots.any(lot => lot.shares > 0), lots.all(lot => lot.takes != :preference)

  surplus = choose(edit lots, price)
  level = level_reached(lots, price)
  Waterfall { lots, surplus, level }
}

// A lot that turns to its preference only lowers what a share gets, so none ever has to turn back.
fn choose(edit lots: List<Lot>, price: Integer) -> Surplus {
  var money = price, shares = lots.sum(lot => Int(lot.shares))
  for lot in lots {
    if lot.takes == :both { money = money.sub(lot.preference()) }
  }

  var is_settled = false
  while not is_settled {
    is_settled = true
    for i in 0..lots.size {
      if lots[i].takes != :shares { continue }
      (preference, held) = (lots[i].preference(), lots[i].shares)
      if money.mul_int(held).compare(preference.mul_int(shares)) > 0 { continue }
      lots[i].takes = :preference
      money = money.sub(preference)
      shares -= held
      is_settled = false
    }
  }

  Surplus { money, shares }
}

fn level_reached(lots: [Lot], price: Integer) -> Level {
  var rank = lots.map(lot => Int(lot.rank)).max() else 0
  var left = price
  loop {
    weight = total_weight_at(lots, rank)
    if rank == shares_rank or left.compare(weight) <= 0 { return Level { rank, left, weight } }
    left = left.sub(weight)
    rank -= 1
  }
}

fn total_weight_at(lots: [Lot], rank: Int) -> Integer {
  var total = zero
  for lot in lots {
    if rank < 0 or lot.rank == rank { total = total.add(lot.weight_at(rank)) }
  }

  total
}

// The surplus that a lot's shares would have their part of, if it alone turned to them.
pub fn Surplus.with_shares_of(self, lot: Lot) -> Surplus {
  if lot.takes != :preference { return self }
  Surplus { money: @money.add(lot.preference()), shares: @shares + lot.shares }
}

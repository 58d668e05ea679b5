// Finds a round's share price.
//
// The sum is circular. The price depends on how many shares the pool and the early investors get,
// and they depend on the price. Counting in money unties it: at any trial price, it's easy to say
// how much of the post-money valuation is spoken for, and that only grows with the price. So the
// answer is the highest price at which everyone still fits.
import ./early { Terms }
import ./refusal { Promises, Refusal }
import ./units { Money, Percent, Shares, divide_up, dollar, percent_of, whole }

// Below this, rounding a price to six places could move a stake by over a hundredth of itself.
pub const least_price = dollar / 10_000

// `issued` and `pool` are the counts before the round.
pub data Deal {
  post_money: Money,
  new_money: Money,
  pool_target: Percent,
  early: List<Terms>,
  issued: Shares,
  pool: Shares,
} where pool <= issued and issued > 0

// What the pool's new shares are worth. Those that it already has count toward its target.
pub fn Deal.top_up_worth(self, price: Int) -> i128 {
  claim result == @exact_top_up(price)

  max(0, divide_up(i128(@post_money) * @pool_target, whole) - i128(price) * @pool)
}

// What's left for the earlier shares and those that convert, which are the ones that a cap values.
pub fn Deal.base(self, price: Int) -> Int {
  claim result == @exact_base(price)

  Int(max(0, @post_money - @new_money - @top_up_worth(price)))
}

pub fn Deal.early_worth(self, price: Int) -> i128 {
  claim result == @exact_early_worth(price)

  base = @base(price)
  @early.sum(terms => terms.worth(base))
}

fn Deal.spoken_for(self, price: Int) -> i128 {
  claim result == @exact_spoken_for(price)

  i128(price) * @issued + @early_worth(price) + @top_up_worth(price) + @new_money
}

// These are the same four figures for claims, whose numbers can't overflow.
pub spec fn Deal.exact_top_up(self, price: Int) -> Int {
  max(0, (@post_money * @pool_target).ceil_div(whole) - price * @pool)
}

pub spec fn Deal.exact_base(self, price: Int) -> Int {
  max(0, @post_money - @new_money - @exact_top_up(price))
}

pub spec fn Deal.exact_early_worth(self, price: Int) -> Int {
  claim result >= 0

  @early.sum(terms => terms.exact_worth(@exact_base(price)))
}

pub spec fn Deal.exact_spoken_for(self, price: Int) -> Int {
  price * @issued + @exact_early_worth(price) + @exact_top_up(price) + @new_money
}

// At a price of zero the earlier holders have nothing, so all that's spoken for is a promise.
pub spec fn Deal.promises_everything(self) -> Bool { @exact_spoken_for(0) >= @post_money }

pub spec fn Deal.fits(self, price: Int) -> Bool { @exact_spoken_for(price) <= @post_money }

pub spec fn Deal.is_highest_price(self, price: Int) -> Bool {
  price >= least_price and @fits(price) and not @fits(price + 1)
}

// This is why the search can't miss a better answer: only one price fits while the next doesn't.
pub proof fn Deal.more_is_spoken_for_at_a_higher_price(self, lower: Int, higher: Int) {
  require lower <= higher
  claim @exact_spoken_for(lower) <= @exact_spoken_for(higher)

  (less, more) = (@exact_base(lower), @exact_base(higher))

  // The top-up gets cheaper, but by no more than the earlier shares get dearer.
  prove @exact_top_up(lower) - @exact_top_up(higher) <= (higher - lower) * @issued
  prove every terms in @early { terms.exact_worth(less) <= terms.exact_worth(more) }
}

pub proof fn Deal.no_higher_price_fits(self, price: Int, higher: Int) {
  require @is_highest_price(price), price < higher
  claim not @fits(higher)

  @more_is_spoken_for_at_a_higher_price(price + 1, higher)
}

// If the investors' `sold` shares are worth no more than was set aside for them, the pool's part of
// the valuation is still there for it.
pub proof fn Deal.leaves_room_for_the_pool(self, price: Money, sold: Int) {
  require @fits(price), sold * price <= @exact_early_worth(price) + @new_money
  claim (@issued - @pool + sold) * price * whole <= @post_money * (whole - @pool_target)
}

fn Deal.promises(self) -> Promises {
  Promises {
    new_money: percent_of(@new_money, @post_money),
    pool: @pool_target,
    early: percent_of(@early_worth(0), @post_money),
  }
}

pub fn Deal.price(self) -> Money {
  claim if succeeds { @is_highest_price(result) }
  claim fails == (@promises_everything() or not @fits(least_price))
  claim if @promises_everything() { fails Refusal.whole_company(_) }
  claim if fails and not @promises_everything() { fails Refusal.price_too_low }

  // Whatever their terms, the cash and the pool never take up the whole valuation between them.
  spec cash = @new_money + @early.sum(terms => terms.amount)
  claim if succeeds {
    cash * whole + @pool_target * @post_money < @post_money * whole
  }

  if @spoken_for(0) >= @post_money { fail Refusal.whole_company(@promises()) }
  if @spoken_for(least_price) > @post_money { fail Refusal.price_too_low }

  var fits = least_price, too_high = @post_money + 1
  while too_high - fits > 1 {
    invariant fits < too_high and @spoken_for(fits) <= @post_money
    invariant too_high > @post_money or @spoken_for(too_high) > @post_money

    trial = fits + (too_high - fits) / 2
    if @spoken_for(trial) <= @post_money { fits = trial } else { too_high = trial }
  }

  fits
}

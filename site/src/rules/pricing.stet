// Finds a round's share price.
//
// The sum is circular. The price depends on how many shares the pool and the early investors get,
// and they depend on the price. Counting in money unties it: at any trial price, it's easy to say
// how much of the post-money valuation is spoken for, and that only grows with the price. So the
// answer is the highest price at which everyone still fits.
import ./early { Terms }
import ./refusal { Promises, Refusal }
import ./units { Money, Percent, Shares, divide_up, dollar, percent_of, whole }

// Below this, rounding a price to six places could move a stake by over a hundredth of itself.
pub const least_price = dollar / 10_000

// `issued` and `pool` are the counts before the round.
pub data Deal {
  post_money: Money,
  new_money: Money,
  pool_target: Percent,
  early: List<Terms>,
  issued: Shares,
  pool: Shares,
} where pool <= issued and issued > 0

// What the pool's new shares are worth. Those that it already has count toward its target.
pub fn Deal.top_up_worth(self, price: Int) -> i128 {
  max(0, divide_up(i128(@post_money) * @pool_target, whole) - i128(price) * @pool)
}

// What's left for the earlier shares and those that convert, which are the ones that a cap values.
pub fn Deal.base(self, price: Int) -> Int {
  Int(max(0, @post_money - @new_money - @top_up_worth(price)))
}

pub fn Deal.early_worth(self, price: Int) -> i128 {
  base = @base(price)
  @early.sum(terms => terms.worth(base))
}

fn Deal.spoken_for(self, price: Int) -> i128 {
  i128(price) * @issued + @early_worth(price) + @top_up_worth(price) + @new_money
}

// This is why the search can't miss a better answer: only one price fits while the next doesn't.
pub proof fn Deal.more_is_spoken_for_at_a_higher_price(self, lower: Money, higher: Money) {
  require lower <= higher
  claim if @spoken_for(lower) returns less and @spoken_for(higher) returns more { less <= more }

  prove @top_up_worth(lower) - @top_up_worth(higher) <= (higher - lower) * @issued
  prove @base(lower) <= @base(higher)
  prove every terms in @early { terms.worth(@base(lower)) <= terms.worth(@base(higher)) }

  sum_le(@early, terms => terms.worth(@base(lower)), terms => terms.worth(@base(higher)))
}

// At a price of zero the earlier holders have nothing, so all that's spoken for is a promise.
pub fn Deal.promises_everything(self) -> Bool { @spoken_for(0) >= @post_money }

fn Deal.promises(self) -> Promises {
  Promises {
    new_money: percent_of(@new_money, @post_money),
    pool: @pool_target,
    early: percent_of(@early_worth(0), @post_money),
  }
}

pub fn Deal.price(self) -> Money {
  claim if @promises_everything() { fails }
  claim if succeeds { @spoken_for(result) <= @post_money < @spoken_for(result + 1) }
  claim if fails {
    @promises_everything() or @spoken_for(least_price) > @post_money
  }

  // Whatever their terms, the cash and the pool never take up the whole valuation between them.
  spec cash = @new_money + @early.sum(terms => terms.amount)
  claim if succeeds {
    cash * whole + @pool_target * @post_money < @post_money * whole
  }

  if @promises_everything() { fail Refusal.whole_company(@promises()) }
  if @spoken_for(least_price) > @post_money { fail Refusal.price_too_low }

  var fits = least_price, too_high = @post_money + 1
  while too_high - fits > 1 {
    invariant fits < too_high and @spoken_for(fits) <= @post_money
    invariant too_high > @post_money or @spoken_for(too_high) > @post_money

    trial = fits + (too_high - fits) / 2
    if @spoken_for(trial) <= @post_money { fits = trial } else { too_high = trial }
  }

  fits
}

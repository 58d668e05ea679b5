// Early investments, such as SAFEs, which turn into shares at the next round.
import ./units { Money, Percent, divide_up, whole }

// The cap is post-money, as in a standard SAFE: it values the shares from before the round together
// with all those that convert. So a capped investment is promised `amount / cap` of those shares.
pub data Terms { amount: Money, cap: Money? = none, discount: Percent = 0 }
  where cap is none or amount < (cap else 0)

pub type Basis = cap | discount

pub data Conversion {
  cap_price: i128?,
  discount_price: Money,
  basis: Basis,
  price: Money,
  shares: Int,
}

// What the investment will be worth at a round's price, by the better of its two terms. `base` is
// what the shares that the cap values are worth at that price.
pub fn Terms.worth(self, base: Int) -> i128 {
  require base >= 0
  claim @is_honored_by(result, base) and not @is_honored_by(result - 1, base)
  claim result == @exact_worth(base)

  by_discount = divide_up(i128(@amount) * whole, whole - @discount)
  cap = @cap else return by_discount
  max(by_discount, divide_up(i128(@amount) * base, cap))
}

// The same for claims, whose numbers can't overflow.
pub spec fn Terms.exact_worth(self, base: Int) -> Int {
  claim @is_honored_by(result, base) and not @is_honored_by(result - 1, base)
  claim result >= @amount

  by_discount = (@amount * whole).ceil_div(whole - @discount)
  if @cap is some(cap) { max(by_discount, (@amount * base).ceil_div(cap)) } else { by_discount }
}

// Whether shares of this worth give the investor all that either term promised.
spec fn Terms.is_honored_by(self, worth: Int, base: Int) -> Bool {
  worth * (whole - @discount) >= @amount * whole
    and if @cap is some(cap) { worth * cap >= @amount * base } else { true }
}

// Whether a price is at least what the discount alone would charge.
spec fn Terms.covers_discount_price(self, price: Int, round_price: Int) -> Bool {
  price * whole >= round_price * (whole - @discount)
}

// Whether a price is at least what the cap alone would charge.
spec fn Terms.covers_cap_price(self, price: Int, round_price: Int, base: Int) -> Bool {
  @cap is some(cap) and price * base >= round_price * cap
}

// Whether a price is at least what one of the two terms would charge by itself.
pub spec fn Terms.charges_at_most(self, price: Int, round_price: Int, base: Int) -> Bool {
  @covers_discount_price(price, round_price) or @covers_cap_price(price, round_price, base)
}

// The better of the two prices is the lowest that one of the terms allows by itself. A price with
// both terms taken off would cover neither.
pub spec fn Terms.is_better_price(self, price: Int, round_price: Int, base: Int) -> Bool {
  @charges_at_most(price, round_price, base) and not @charges_at_most(price - 1, round_price, base)
}

// Each price that's shown is what its term alone would charge, rounded up.
pub spec fn Conversion.quotes(self, terms: Terms, round_price: Int, base: Int) -> Bool {
  terms.covers_discount_price(@discount_price, round_price)
    and not terms.covers_discount_price(@discount_price - 1, round_price)
    and if @cap_price is some(price) {
      terms.covers_cap_price(price, round_price, base)
        and not terms.covers_cap_price(price - 1, round_price, base)
    } else {
      terms.cap is none
    }
}

// The term that's said to apply is the one whose price was paid. A tie goes to the discount.
pub spec fn Conversion.names_the_term_paid(self) -> Bool {
  match @basis {
    :cap => @cap_price is some(capped) and @price == capped and capped < @discount_price
    :discount => @price == @discount_price and if @cap_price is some(capped) { @price <= capped }
  }
}

// The investor gets the whole shares that their money buys at the better price, and is told why.
pub spec fn Conversion.honors(self, terms: Terms, round_price: Int, base: Int) -> Bool {
  terms.is_better_price(@price, round_price, base)
    and @shares == terms.amount / @price
    and @quotes(terms, round_price, base)
    and @names_the_term_paid()
}

pub fn Terms.convert(self, round_price: Money, base: Money) -> Conversion {
  claim result.honors(self, round_price, base)

  // Nobody pays more for having invested early.
  claim result.price <= round_price

  // Nor do they take more than the round's price left room for, at the new investors' expense.
  claim result.shares * round_price <= @exact_worth(base)

  discount_price = Int(divide_up(i128(round_price) * (whole - @discount), whole))
  cap_price = @cap.map(cap => divide_up(i128(round_price) * cap, base))
  (basis, price) = if cap_price is some(capped) and capped < discount_price {
    (Basis.cap, Int(capped))
  } else {
    (Basis.discount, discount_price)
  }

  proof @buys_no_more_than_its_worth(price, round_price, base)
  Conversion { cap_price, discount_price, basis, price, shares: @amount / price }
}

pub proof fn Terms.buys_no_more_than_its_worth(self, price: Money, round_price: Money, base: Int) {
  require @charges_at_most(price, round_price, base)
  claim (@amount / price) * round_price <= @exact_worth(base)

  prove @amount * round_price <= @exact_worth(base) * price
}

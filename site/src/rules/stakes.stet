// What each investor holds once a round has closed, counted in the shares of the finished table.
//
// These rules name only the typed terms and the shares issued. So they check the formulas in
// pricing.stet, which the other claims about a round share with the code.
import ./cap_table { CapTable }
import ./closing { Closing }
import ./early { Terms }
import ./event { EarlyInvestment, FundingRound }
import ./units { Money, whole }

part proofs/stakes

// The shares that a cap values: all but the round's new money and its top-up.
spec fn capitalization(closing: Closing) -> Int {
  closing.issuance.before.issued + closing.converted.sum(it => it.conversion.shares)
}

// A new investor's part of the table is at least `amount / post_money`, except that rounding may
// cost them part of a share, and give the pool part of one.
pub spec fn new_investors_get_enough(closing: Closing, round: FundingRound) -> Bool {
  every i, investment in round.investments {
    closing.issuance.issues.get(closing.converted.size + i) is some(issue)
      and (issue.shares + 1) * round.post_money()
        > investment.amount * (closing.issuance.after.issued - 1)
  }
}

// A capped investor's part of the capitalization is at least `amount / cap`, whichever term
// applied. Rounding may cost them part of a share, and a millionth on the price that they paid.
pub spec fn capped_investors_get_enough(closing: Closing) -> Bool {
  every it in closing.converted {
    (terms, shares, paid) = (it.investment.terms, it.conversion.shares, it.conversion.price)
    if terms.cap is some(cap) {
      (shares + 1) * cap * paid > terms.amount * capitalization(closing) * (paid - 1)
    }
  }
}

pub proof fn nobody_gets_too_little(
  closing: Closing,
  round: FundingRound,
  table: CapTable,
  waiting: [EarlyInvestment],
) {
  require closing.settles(round, table, waiting)
  claim new_investors_get_enough(closing, round)
  claim capped_investors_get_enough(closing)

  (deal, price, total) = (closing.deal, closing.price, closing.issuance.after.issued)
  base = deal.exact_base(price)
  the_shares_fit_the_valuation(closing, round, table, waiting)
  prove every it in round.investments {
    (it.amount / price + 1) * deal.post_money > it.amount * (total - 1)
  } by {
    a_purchase_is_enough(it.amount, price, deal.post_money, total - 1)
  }

  prove every it in closing.converted {
    if it.investment.terms.cap is some(cap) {
      (it.conversion.shares + 1) * cap * it.conversion.price
        > it.investment.terms.amount * capitalization(closing) * (it.conversion.price - 1)
    }
  } by {
    a_conversion_is_enough(
      it.investment.terms,
      it.conversion.price,
      price,
      base,
      capitalization(closing),
    )
  }
}

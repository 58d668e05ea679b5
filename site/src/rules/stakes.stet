// What each investor holds once a round has closed, counted in the shares of the finished table.
//
// These rules name only the typed terms and the shares issued. So they check the formulas in
// pricing.stet, which the other claims about a round share with the code.
import ./cap_table { CapTable }
import ./closing { Closing }
import ./early { Conversion, Terms }
import ./event { EarlyInvestment, FundingRound }
import ./pricing { Deal }
import ./units { Money, whole }

part proofs/stakes

// The shares that a cap values: all but the round's new money and its top-up.
spec fn capitalization(closing: Closing) -> Int {
  closing.issuance.before.issued + closing.converted.sum(it => it.conversion.shares)
}

// A new investor's part of the table is at least `amount / post_money`, except that rounding may
// cost them part of a share, and give the pool part of one.
pub spec fn new_investors_get_enough(closing: Closing, round: FundingRound) -> Bool {
  every i, investment in round.investments {
    closing.issuance.issues.get(closing.converted.size + i) is some(issue)
      and (issue.shares + 1) * round.post_money()
        > investment.amount * (closing.issuance.after.issued - 1)
  }
}

// A capped investor's part of the capitalization is at least `amount / cap`, whichever term
// applied. Rounding may cost them part of a share, and a millionth on the price that they paid.
pub spec fn capped_investors_get_enough(closing: Closing) -> Bool {
  every it in closing.converted {
    (terms, shares, paid) = (it.investment.terms, it.conversion.shares, it.conversion.price)
    if terms.cap is some(cap) {
      (shares + 1) * cap * paid > terms.amount * capitalization(closing) * (paid - 1)
    }
  }
}

// Nor does anyone get more than their part, at the earlier holders' expense. Prices are rounded by
// a millionth, so if nobody paid under `lowest` millionths, a part can be too large by a factor of
// (lowest + 1) / (lowest - 1). At 50 cents a share, that's four parts in a million.
pub spec fn nobody_gets_too_much(closing: Closing, round: FundingRound) -> Bool {
  every lowest: Money {
    if nobody_pays_under(closing, lowest) {
      new_investors_get_no_more(closing, round, lowest) and caps_give_no_more(closing, lowest)
    }
  }
}

spec fn nobody_pays_under(closing: Closing, lowest: Money) -> Bool {
  lowest <= closing.price and every it in closing.converted { lowest <= it.conversion.price }
}

// The table may be short by part of a share for each investor, and by the pool that would have
// gone with those. So `full_total` puts them back, and is scaled by `outside_pool`.
spec fn new_investors_get_no_more(closing: Closing, round: FundingRound, lowest: Money) -> Bool {
  outside_pool = whole - round.pool_target()
  investors = closing.converted.size + round.investments.size
  full_total = closing.issuance.after.issued * outside_pool + investors * whole
  every i, investment in round.investments {
    closing.issuance.issues.get(closing.converted.size + i) is some(issue)
      and issue.shares * (round.post_money() * outside_pool) * (lowest - 1)
        <= investment.amount * full_total * (lowest + 1)
  }
}

// Where the cap is said to apply, it gives `amount / cap` and no more, so no discount came on top.
spec fn caps_give_no_more(closing: Closing, lowest: Money) -> Bool {
  full_total = capitalization(closing) + closing.converted.size
  every it in closing.converted {
    terms = it.investment.terms
    if it.conversion.basis == :cap {
      terms.cap is some(cap)
        and it.conversion.shares * cap * (lowest - 1) <= terms.amount * full_total * (lowest + 1)
    }
  }
}

// The rules above follow from how a round is settled, so they hold of every round in a story.
pub proof fn hold_once_settled(
  closing: Closing,
  round: FundingRound,
  table: CapTable,
  waiting: [EarlyInvestment],
) {
  require closing.settles(round, table, waiting)
  claim new_investors_get_enough(closing, round)
  claim capped_investors_get_enough(closing)
  claim nobody_gets_too_much(closing, round)

  nobody_gets_too_little(closing, round, table, waiting)
  prove every lowest: Money {
    if nobody_pays_under(closing, lowest) {
      new_investors_get_no_more(closing, round, lowest) and caps_give_no_more(closing, lowest)
    }
  } by {
    no_part_is_too_large(closing, round, table, waiting, lowest)
  }
}

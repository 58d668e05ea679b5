// The investment lines that have become shares, each with the terms of its round.
import ./closing { Closing }
import ./event { FundingRound }
import ./preference { Preference }
import ./units { Money, Shares }

// A higher `rank` is repaid sooner.
pub data Invested {
  line: Int,
  investor: Text,
  money: Money,
  shares: Shares,
  terms: Preference,
  rank: Size,
}

pub fn latest_rank(invested: [Invested]) -> Size { invested.last()?.rank else 0 }

// The money that converts or enters in a round, after the `earlier` rounds' investments.
pub fn invested_in(round: FundingRound, closing: Closing, earlier: [Invested]) -> List<Invested> {
  terms = round.terms()
  rank = latest_rank(earlier) + if terms.is_senior { 1 } else { 0 }
  converted = closing.converted.map(it => Invested {
    line: it.investment.line,
    investor: it.investment.investor,
    money: it.investment.terms.amount,
    shares: it.conversion.shares,
    terms,
    rank,
  })

  converted + round.investments.map(it => Invested {
    line: it.line,
    investor: it.investor,
    money: it.amount,
    shares: it.amount / closing.price,
    terms,
    rank,
  })
}

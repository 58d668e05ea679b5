// The investment lines that have become shares, each with the terms of its round.
import ./closing { Closing }
import ./event { FundingRound }
import ./preference { Preference }
import ./units { Money, Shares }

// A higher `rank` is repaid sooner.
pub data Invested {
  line: Int,
  investor: Text,
  money: Money,
  shares: Shares,
  terms: Preference,
  rank: Size,
}

pub fn latest_rank(invested: [Invested]) -> Size { invested.last()?.rank else 0 }

// The money that converts or enters in a round, after the `earlier` rounds' investments.
pub fn invested_in(round: FundingRound, closing: Closing, earlier: [Invested]) -> List<Invested> {
  claim are_invested_in(result, round, closing, earlier)

  terms = round.terms()
  rank = latest_rank(earlier) + if terms.is_senior { 1 } else { 0 }
  converted = closing.converted.map(it => Invested {
    line: it.investment.line,
    investor: it.investment.investor,
    money: it.investment.terms.amount,
    shares: it.conversion.shares,
    terms,
    rank,
  })

  converted + round.investments.map(it => Invested {
    line: it.line,
    investor: it.investor,
    money: it.amount,
    shares: it.amount / closing.price,
    terms,
    rank,
  })
}

// There's one for each line, and each has the round's terms. A senior round ranks ahead of all the
// earlier money, and any other ranks with the round before it.
pub spec fn are_invested_in(
  added: [Invested],
  round: FundingRound,
  closing: Closing,
  earlier: [Invested],
) -> Bool {
  terms = round.preference
    else Preference { multiple: 1_00, is_senior: false, is_participating: false }
  rank_before = if earlier.last() is some(last) { last.rank } else { 0 }
  added.size == closing.converted.size + round.investments.size
    and (every it in added {
      it.terms == terms and it.rank == rank_before + Int(terms.is_senior)
    })
    and (every i, it in closing.converted {
      (added[i].line, added[i].investor) == (it.investment.line, it.investment.investor)
        and (added[i].money, added[i].shares) == (it.investment.terms.amount, it.conversion.shares)
    })
    and every i, it in round.investments {
      own = added[closing.converted.size + i]
      (own.line, own.investor, own.money) == (it.line, it.investor, it.amount)
        and own.shares == it.amount / closing.price
    }
}

// Money buys only whole shares, so some of each investment may be left over.
import ./cap_table { CapTable }
import ./closing { Closing }
import ./event { EarlyInvestment, FundingRound }
import ./issuance { Issue }
import ./units { Money }

// `left` is the part of one line's `money` that bought no share.
pub data Leftover { key line: Int, investor: Text, money: Money, left: Int }

// There's one for each line that put money in, in the order of the round's issues.
fn leftovers(closing: Closing, round: FundingRound) -> List<Leftover> {
  early = closing.converted.map(it => {
    EarlyInvestment { line, investor, terms } = it.investment
    Leftover { line, investor, money: terms.amount, left: terms.amount % it.conversion.price }
  })

  early + round.investments.map(it => Leftover {
    line: it.line,
    investor: it.investor,
    money: it.amount,
    left: it.amount % closing.price,
  })
}

pub fn leftovers_to_show(closing: Closing, round: FundingRound) -> List<Leftover> {
  claim every it in result {
    leftovers(closing, round).has(it) and it.left * 100 >= it.money
  }

  leftovers(closing, round).filter(it => i128(it.left) * 100 >= it.money)
}

// The shares that were issued, at the price paid, and what's left over come to exactly the money.
spec fn Leftover.completes(self, issue: Issue, money: Int, price: Int) -> Bool {
  (@line, :person(@investor), @money) == (issue.line, issue.holder, money)
    and issue.shares * price + @left == money
}

// An investor either paid over 99% of their money for their shares, or is shown the rest.
spec fn is_told(shown: [Leftover], issue: Issue, money: Int, price: Int) -> Bool {
  issue.shares * price * 100 > money * 99 or any it in shown { it.completes(issue, money, price) }
}

pub proof fn no_money_goes_missing(
  closing: Closing,
  round: FundingRound,
  table: CapTable,
  waiting: [EarlyInvestment],
) {
  require closing.settles(round, table, waiting)

  spec issues = closing.issuance.issues
  spec all = leftovers(closing, round)
  spec shown = leftovers_to_show(closing, round)
  claim all.size == waiting.size + round.investments.size
  claim every i, it in waiting {
    paid = closing.converted[i].conversion.price
    all[i].completes(issues[i], it.terms.amount, paid)
      and is_told(shown, issues[i], it.terms.amount, paid)
  }

  claim every i, it in round.investments {
    at = waiting.size + i
    all[at].completes(issues[at], it.amount, closing.price)
      and is_told(shown, issues[at], it.amount, closing.price)
  }
}

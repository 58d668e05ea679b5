// Puts a round's terms into words, and says what's wrong with a line and what to do about it.
import ../rules/preference { Preference }
import ../rules/pricing { least_price }
import ../rules/refusal { Promises, Refusal }
import ../rules/units { whole }
import ./figures { Currency, percent }
import ./script { Fault }

pub fn describe_terms(terms: Preference) -> Text {
  senior = if terms.is_senior { " senior" } else { "" }
  participating = if terms.is_participating { " participating" } else { "" }
  "{figures.multiple(terms.multiple)}{senior}{participating}"
}

pub fn explain(fault: Fault, currency: Currency) -> Text {
  match fault {
    :mistake(advice) => advice
    :refused(refusal) => explain_refusal(refusal, currency)
  }
}

fn explain_refusal(refusal: Refusal, currency: Currency) -> Text {
  match refusal {
    :whole_company(promises) => explain_promises(promises)
    :free_shares => "A discount of 100% or more makes shares free, which gives the company away."
    :no_shares_yet => "Nobody has shares yet. Begin with a line such as “Maya has 4m shares”."
    :only_the_pool => "Only the pool holds anything, and it gets nothing from a sale."
    :already_holds(:pool) => "The pool already holds options. Write “gets” to issue more."
    :already_holds(:person(name)) =>
      "{name} already holds shares or options. Write “gets” to issue more."
    :no_investors =>
      "Indent an investor under this round, as in “Harbor invests {currency.symbol}2m”."
    :buys_no_share(investor) =>
      "{investor}’s money wouldn’t buy one whole share. Invest more, or start with more shares."
    :price_too_low => "A share would cost less than {currency.price(least_price)}."
    :conversion_too_cheap(investor) =>
      "{investor}’s terms would make a share cost less than {currency.price(least_price)}."
    :too_much_money => "Amounts and valuations go up to {currency.symbol}1,000b."
    :too_many_shares => "A company can have up to a trillion shares."
    :pool_too_small(left) => "The pool has {left.with_commas()} left. Top it up first."
  }
}

fn explain_promises(promises: Promises) -> Text {
  total = promises.new_money + promises.pool + promises.early
  if total > 100 * whole {
    return "These terms promise away the whole company many times over."
  }

  parts = [
    (promises.new_money, "new investors"),
    (promises.pool, "the pool"),
    (promises.early, "early investors"),
  ].filter(((part, _)) => part > 0)

  // Each part has been rounded, so three thirds would otherwise read as 99.99%.
  opening = "These terms promise {percent(Int(max(total, whole)))} of the company"
  if parts is [(_, only)] {
    return "{opening} to {only}, which leaves nothing for anyone else."
  }

  "{opening}: {parts.map(((part, to)) => "{percent(Int(part))} to {to}").join(", ")}."
}

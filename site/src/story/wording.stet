// Puts a round's terms into words, and says what's wrong with a line and what to do about it.
import ../rules/preference { Preference }
import ../rules/pricing { least_price }
import ../rules/refusal { Promises, Refusal }
import ../rules/units { whole }
import ./figures { Currency, percent }
import ./mistake { Fault, Mistake }

pub fn describe_terms(terms: Preference) -> Text {
  senior = if terms.is_senior { " senior" } else { "" }
  participating = if terms.is_participating { " participating" } else { "" }
  "{figures.multiple(terms.multiple)}{senior}{participating}"
}

pub fn explain(fault: Fault, currency: Currency) -> Text {
  match fault {
    :mistake(mistake) => explain_mistake(mistake, currency)
    :refused(refusal) => explain_refusal(refusal, currency)
  }
}

fn explain_mistake(mistake: Mistake, currency: Currency) -> Text {
  symbol = currency.symbol
  match mistake {
    :unknown_line => "Try “Maya has 4m shares”, “Ana invests {symbol}100k at 20% discount”, "
      + "“Seed at {symbol}8m pre-money” or “Pool to 10%”."
    :bad_holding => "End with a number of shares or options, as in “4m shares”."
    :bad_investment => "Write a round’s investment as in “Harbor invests {symbol}2m”, "
      + "with nothing after the amount."
    :bad_terms => "Give the terms as in “at {symbol}5m cap or 20% discount”."
    :bad_valuation => "End with a valuation, as in “{symbol}8m pre-money” or “post-money”."
    :bad_preference => "Write a round’s preference as in “1.5x preference” or "
      + "“2x senior participating preference”, with nothing else on its line."
    :bad_sale => "Write a sale as in “Sell for {symbol}40m”."
    :bad_count => "Shares are whole numbers from 1 up, such as 250,000."
    :bad_amount => "Write an amount such as {symbol}5,000, {symbol}250k or {symbol}1.5m."
    :bad_percent => "Write a percentage such as 10% or 12.25%."
    :bad_multiple => "Write a multiple from 0x to 10x, with up to two decimals."
    :bad_exercise_price =>
      "Write an exercise price as in “options at {symbol}0.25”, or leave it off if they’re free."
    :may_be_thousands(digits) =>
      "That might mean thousands, so write {symbol}{digits}0 or {symbol}{digits.replace(".", ",")}."
    :other_currency => "This story is in {currency.name}, so write every amount with {symbol}."
    :part_of_a_cent =>
      "A sale’s price is in whole {if currency == :pounds { "pence" } else { "cents" }}."
    :priced_shares => "Only options have an exercise price, so end this line at “shares”."
    :priced_pool => "The pool has no exercise price. Put one on each grant to a person."
    :no_name => "Begin with a name, as in “Maya has 4m shares”."
    :second_pool | :mentions_the_pool => "There’s one pool, so call it just “Option pool”."
    :pool_invests => "The option pool can't invest."
    :investment_outside_a_round =>
      "Indent this under a round, or give it a cap or a discount so that it converts."
    :preference_outside_a_round =>
      "A preference belongs to a round. Put it just under one, with an indent."
    :not_for_a_round => "A round has only new money, a pool and a preference. "
      + "Put this before or after it, with no indent."
    :second_target => "This round already has a target for the pool."
    :second_preference => "This round already has a preference."
    :under_a_left_out_line => "This is indented under a line that was left out."
    :under_a_commented_round => "This line’s round is commented out."
  }
}

fn explain_refusal(refusal: Refusal, currency: Currency) -> Text {
  match refusal {
    :whole_company(promises) => explain_promises(promises)
    :free_shares => "A discount of 100% or more makes shares free, which gives the company away."
    :no_shares_yet => "Nobody has shares yet. Begin with a line such as “Maya has 4m shares”."
    :only_the_pool => "Only the pool holds anything, and it gets nothing from a sale."
    :already_holds(:pool) => "The pool already holds options. Write “gets” to issue more."
    :already_holds(:person(name)) =>
      "{name} already holds shares or options. Write “gets” to issue more."
    :no_investors =>
      "Indent an investor under this round, as in “Harbor invests {currency.symbol}2m”."
    :buys_no_share(investor) =>
      "{investor}’s money wouldn’t buy one whole share. Invest more, or start with more shares."
    :price_too_low => "A share would cost less than {currency.price(least_price)}."
    :conversion_too_cheap(investor) =>
      "{investor}’s terms would make a share cost less than {currency.price(least_price)}."
    :too_much_money => "Amounts and valuations go up to {currency.symbol}1,000b."
    :too_many_shares => "A company can have up to a trillion shares."
    :pool_too_small(left) => "The pool has {left.with_commas()} left. Top it up first."
  }
}

fn explain_promises(promises: Promises) -> Text {
  total = promises.new_money + promises.pool + promises.early
  if total > 100 * whole {
    return "These terms promise away the whole company many times over."
  }

  parts = [
    (promises.new_money, "new investors"),
    (promises.pool, "the pool"),
    (promises.early, "early investors"),
  ].filter(((part, _)) => part > 0)

  // Each part has been rounded, so three thirds would otherwise read as 99.99%.
  opening = "These terms promise {percent(Int(max(total, whole)))} of the company"
  if parts is [(_, only)] {
    return "{opening} to {only}, which leaves nothing for anyone else."
  }

  "{opening}: {parts.map(((part, to)) => "{percent(Int(part))} to {to}").join(", ")}."
}

// Shows how a round's price and conversions, or a sale's choices, were worked out, so that they can
// be checked.
import ../notepad
import ../rules/closing { Closing, Converted }
import ../rules/sale { Decision, Proceeds }
import ../story/figures { percent }
import ./holder { HolderName }
import ./line_link { LineLink }

pub view Workings(closing: Closing) {
  <div class="workings">
    <PriceSum closing={closing}/>
    if not closing.converted.is_empty() {
      <section>
        <h3>"Cap or discount"</h3>
        for converted in closing.converted key converted.investment.line {
          <Choice converted={converted}/>
        }
      </section>
    }
  </div>
}

view PriceSum(closing: Closing) {
  (currency, deal) = (notepad.told.currency, closing.deal)
  pre_money = deal.post_money - deal.new_money
  (top_up, early) = (deal.top_up_worth(closing.price), deal.early_worth(closing.price))

  <section>
    <h3>"How the price is found"</h3>
    <dl class="sum">
      <div><dt>"Pre-money valuation"</dt><dd>{currency.in_full(pre_money)}</dd></div>
      if top_up > 0 {
        <div>
          <dt>"Bringing the pool to {percent(deal.pool_target)}"</dt>
          <dd>"− {currency.in_full(top_up)}"</dd>
        </div>
      }
      if early > 0 {
        <div><dt>"Early investors’ shares"</dt><dd>"− {currency.in_full(early)}"</dd></div>
      }
      if top_up + early > 0 {
        <div class="ruled">
          <dt>"Left for the earlier shares"</dt>
          <dd>{currency.in_full(pre_money - top_up - early)}</dd>
        </div>
      }
      <div><dt>"Earlier shares"</dt><dd>"÷ {deal.issued.with_commas()}"</dd></div>
      <div class="ruled"><dt>"Share price"</dt><dd>{currency.price(closing.price)}</dd></div>
    </dl>
    if top_up > 0 {
      <p class="muted">
        "The pool has to be {percent(deal.pool_target)} after the round. So its size depends on the "
        "price, and the price on its size. At this price the two agree."
      </p>
    }
  </section>
}

view Choice(converted: Converted) {
  (currency, terms, conversion) =
    (notepad.told.currency, converted.investment.terms, converted.conversion)

  <article class="choice">
    <p>
      <strong><HolderName holder={:person(converted.investment.investor)}/></strong>
      " turns {currency.amount(terms.amount)} into {figures.shares(conversion.shares)}"
    </p>
    <dl>
      if terms.cap is some(cap) and conversion.cap_price is some(price) {
        <Offer term="{currency.amount(cap)} cap" price={price} is_taken={conversion.basis == :cap}/>
      }
      <Offer
        term={
          if terms.discount == 0 { "Round’s price" } else { "{percent(terms.discount)} discount" }
        }
        price={conversion.discount_price}
        is_taken={conversion.basis == :discount}
      />
    </dl>
  </article>
}

view Offer(term: Str, price: i128, is_taken: Bool) {
  <div class.taken={is_taken}>
    <dt>
      {term} if is_taken { " applies" }
    </dt>
    <dd>{notepad.told.currency.price(price)}</dd>
  </div>
}

pub view Decisions(proceeds: Proceeds) {
  decisions = proceeds.decisions()

  if decisions.is_empty() { return }

  <div>
    <h3>"Preference or shares"</h3>
    <p class="muted">
      "Each investment takes whichever gets more, or both if it’s participating. What its shares "
      "would get counts the money that giving up its preference would free."
    </p>
    <div class="decisions">
      for decision in decisions { <Decided decision={decision}/> }
    </div>
  </div>
}

view Decided(decision: Decision) {
  currency = notepad.told.currency

  <article class="choice">
    <p>
      <strong><HolderName holder={:person(decision.investor)}/></strong>
      "’s {currency.amount(decision.money)} takes "
      match decision.takes {
        :preference => "its preference"
        :shares => "its shares"
        :both => "both"
      }
      " "
      <LineLink line={decision.line}/>
    </p>
    <dl>
      <div class.taken={decision.takes != :shares}>
        <dt>"Preference"</dt>
        <dd>{currency.to_the_cent(decision.preference)}</dd>
      </div>
      <div class.taken={decision.takes != :preference}>
        <dt>{figures.shares(decision.shares)}</dt>
        <dd>{currency.to_the_cent(decision.by_shares)}</dd>
      </div>
    </dl>
  </article>
}

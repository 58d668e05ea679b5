// What happened in a scene, in a sentence or a few figures.
import ../notepad
import ../rules/closing { Closing }
import ../rules/event { EarlyInvestment, FundingRound, Grant }
import ../rules/leftover { leftovers_to_show }
import ../rules/preference { Preference, plain_preference }
import ../rules/sale { Proceeds }
import ../rules/units { percent_of }
import ../story/figures { percent }
import ../story/story { Scene }
import ../story/wording { describe_terms }

pub view Summary(scene: Scene) {
  issuance = scene.outcome.issuance
  added = issuance.after.issued - issuance.before.issued
  shares = figures.shares(added)

  match scene.event {
    :founding(_) => <p>"The company starts with {shares}."</p>
    :allot(_) => <p>"The company issues {shares}, which dilutes everyone else."</p>
    :grant(grant) => <Granted grant={grant}/>
    :top_up(_) if added == 0 => <p>"The pool is large enough already, so nothing changes."</p>
    :top_up(_) => <p>"The pool gains {shares}. Outside a round, that dilutes everyone."</p>
    :early(investment) => <Promise investment={investment}/>
    :round(round) => if scene.outcome.closing is some(closing) {
      <Headline closing={closing} terms={round.terms()}/>
    }
    :sale(_) => if scene.outcome.proceeds is some(proceeds) {
      <SaleHeadline proceeds={proceeds}/>
    }
  }
}

view Granted(grant: Grant) {
  currency = notepad.told.currency

  if grant.priced() is some(priced) {
    <dl class="headline">
      <div><dt>"Exercise price"</dt><dd>{currency.price(priced.price)}</dd></div>
      <div><dt>"Cost to exercise"</dt><dd>{currency.exactly(priced.cost())}</dd></div>
    </dl>
  }
  <p class.whole-line={grant.price is not none}>
    "These options come out of the pool, so nobody is diluted."
  </p>
}

view Promise(investment: EarlyInvestment) {
  terms = investment.terms

  <p>
    "This buys no shares until the next round."
    if terms.cap is some(cap) {
      " The cap promises at least {percent(Int(percent_of(terms.amount, cap)))} of the company,"
      " before that round’s new money and pool top-up."
    }
    if terms.discount > 0 {
      " The discount takes {percent(terms.discount)} off that round’s price."
    }
    if terms.cap is not none and terms.discount > 0 { " Only the better of the two applies." }
  </p>
}

view Headline(closing: Closing, terms: Preference) {
  (currency, deal) = (notepad.told.currency, closing.deal)

  <dl class="headline">
    <div><dt>"Share price"</dt><dd>{currency.price(closing.price)}</dd></div>
    <div><dt>"Pre-money"</dt><dd>{currency.amount(deal.post_money - deal.new_money)}</dd></div>
    <div><dt>"Raised"</dt><dd>{currency.amount(deal.new_money)}</dd></div>
    <div><dt>"Post-money"</dt><dd>{currency.amount(deal.post_money)}</dd></div>
    if terms != plain_preference {
      <div><dt>"Preference"</dt><dd>{describe_terms(terms)}</dd></div>
    }
  </dl>
}

view SaleHeadline(proceeds: Proceeds) {
  currency = notepad.told.currency

  <dl class="headline">
    <div><dt>"Sale price"</dt><dd>{currency.to_the_cent(proceeds.price)}</dd></div>
    <div><dt>"One share gets"</dt><dd>{currency.price(proceeds.per_share())}</dd></div>
    <div>
      <dt>"Total preferences"</dt><dd>{currency.to_the_cent(proceeds.preferences_in_cents())}</dd>
    </div>
  </dl>
  <p class="muted whole-line">
    "The preferences are paid first, so shares get nothing until the price passes their total."
  </p>
}

// The table can't show what hasn't converted, so this warns that more dilution is on its way.
pub view Waiting(investments: [EarlyInvestment]) {
  if investments.is_empty() { return }

  each_one =
    investments.map(it => "{notepad.told.currency.amount(it.terms.amount)} from {it.investor}")

  <p class="alert warning waiting">"Not counted until the next round: {each_one.join(", ")}."</p>
}

// The headline counts all that was raised, so this warns of money that bought no share.
pub view Leftovers(closing: Closing, round: FundingRound) {
  (currency, shown) = (notepad.told.currency, leftovers_to_show(closing, round))

  if shown.is_empty() { return }

  <div class="alert warning leftovers">
    <p>"Some money is left over, as it buys only whole shares. Try starting with more shares."</p>
    <ul>
      for it in shown {
        <li>
          "{it.investor}: {currency.exactly(it.left)} left over from {currency.exactly(it.money)}"
        </li>
      }
    </ul>
  </div>
}

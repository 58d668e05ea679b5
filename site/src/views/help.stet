import widgets/dialog { Dialog }

pub view Help(on.close) {
  <Dialog aria-label="How it works" on.close={on.close()}>
    <h2 tabindex="-1" autofocus>"How it works"</h2>
    <h3>"Writing"</h3>
    <p>
      "Put one event on each line, in the order that they happen. Indent a round’s investors and "
      "its pool under it. Numbers may end in k, m or b, money may be in $, £ or €, and # begins a "
      "comment. Tab indents, so press Escape first to tab out of the notepad."
    </p>
    <h3>"Shares"</h3>
    <p>
      "“Has”, “holds” and “owns” give shares to someone who has none yet, and the line is left out "
      "if they already hold shares or options. Write “gets” to issue more. That goes for the pool too."
      " Names that differ only in capitals, or in commas and full stops after words, are one holder."
    </p>
    <h3>"Rounds"</h3>
    <p>
      "A pre-money valuation leaves out the round’s new money, and a post-money one includes it. "
      "Conversions and the pool’s top-up come out of the pre-money, so they don’t dilute the new "
      "investors. The pool’s target counts only options that haven’t been granted."
    </p>
    <h3>"Early money"</h3>
    <p>
      "An investment with a cap, a discount or the word “early” converts at the next round, at "
      "whichever price is lower. The cap is post-money, as in a standard SAFE: $500k at a $5m cap "
      "is 10% of the company once everything has converted, before the new money and the top-up."
    </p>
    <h3>"Rounding"</h3>
    <p>
      "Prices have six decimal places, and money buys only whole shares. If that leaves 1% or more "
      "of an investment over, its round says how much. Each stake is rounded by itself, so they may "
      "not add up to exactly 100%, though the shares always do."
    </p>
    <h3>"What’s left out"</h3>
    <p>
      "There’s no interest, vesting, anti-dilution or liquidation preference. “Worth” is just shares "
      "times the last round’s price. Your story is kept in this browser, and is sent nowhere."
    </p>
    <footer><button class="primary" on.click={on.close()}>"Done"</button></footer>
  </Dialog>
}

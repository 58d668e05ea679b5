import widgets/dialog { Dialog }

pub view Help(on.close) {
  <Dialog aria-label="How it works" on.close={on.close()}>
    <h2 tabindex="-1" autofocus>"How it works"</h2>
    <h3>"Writing"</h3>
    <p>
      "Put one event on each line, in the order that they happen. Indent a round’s investors, pool "
      "and preference under it. Numbers may end in k, m or b, money may be in $, £ or €, and # "
      "begins a comment. Tab indents, so press Escape first to tab out of the notepad."
    </p>
    <h3>"Leaving out a round"</h3>
    <p>
      "To see the company without a round, put # before it. The lines indented under it are then "
      "left out too. Just under a round that has no lines yet, it’s only a comment, so you can keep "
      "a second valuation there."
    </p>
    <h3>"Shares"</h3>
    <p>
      "“Has”, “holds” and “owns” give shares to someone who has none yet, and the line is left out "
      "if they already hold shares or options. Write “gets” to issue more. That goes for the pool too."
      " Names that differ only in capitals, or in commas and full stops after words, are one holder."
    </p>
    <h3>"The pool"</h3>
    <p>
      "“Pool”, “Option pool”, “Equity pool” and “ESOP” all mean the one pool. A line that gives "
      "shares or options to a name such as “2027 ESOP” or “Option pool (unallocated)” is left out, "
      "so write “Option pool” there."
    </p>
    <h3>"Rounds"</h3>
    <p>
      "A pre-money valuation leaves out the round’s new money, and a post-money one includes it. "
      "Conversions and the pool’s top-up come out of the pre-money, so they don’t dilute the new "
      "investors. The pool’s target counts only options that haven’t been granted."
    </p>
    <h3>"Early money"</h3>
    <p>
      "An investment with a cap, a discount or the word “early” converts at the next round, at "
      "whichever price is lower. The cap is post-money, as in a standard SAFE: $500k at a $5m cap "
      "is 10% of the company once everything has converted, before the new money and the top-up."
    </p>
    <h3>"Selling"</h3>
    <p>
      "“Sell for $40m”, with no indent, shows what everyone would get. It only asks what would "
      "happen, so the story goes on as before, and you can try several prices. Preferences are "
      "paid first, and the rest goes equally to every share that takes part, including granted "
      "options. The pool gets nothing, and its options don’t count."
    </p>
    <h3>"Preferences"</h3>
    <p>
      "An investment’s preference is its money times its round’s multiple, which is 1x unless you "
      "indent a line such as “1.5x preference” under the round. That can be 0x to 10x, and covers "
      "money that converts there too. Each investment takes its preference or what its shares "
      "would get, whichever is more, and the preference on a tie. With “2x participating "
      "preference” it takes both."
    </p>
    <h3>"Who’s paid first"</h3>
    <p>
      "Preferences rank equally, except that a round with a “1x senior preference”, and everything "
      "after it, ranks ahead of earlier rounds. A round can be both senior and participating. A "
      "rank that can’t be paid in full is paid in proportion to its preferences."
    </p>
    <h3>"Early money in a sale"</h3>
    <p>
      "Money that’s still waiting has a plain 1x preference, and ranks with the latest round. A "
      "discount raises that to money ÷ (1 − discount), but the extra is paid after every other "
      "preference. A cap gives it shares to take instead, for that sale alone: money ÷ cap of all "
      "the shares, counting every cap’s but not the pool’s."
    </p>
    <h3>"Exercise prices"</h3>
    <p>
      "A grant to a person may end with the price of each option, as in “Priya gets 600,000 "
      "options at $0.25”. One without a price is free. Its cost is its options times its price, "
      "and matters only in a sale. There the cost is added to the money that goes to the shares, "
      "and investors choose with it counted. The grant gets what its options get as shares, less "
      "its cost. If a share would get no more than its price, it isn’t exercised, so it pays "
      "nothing and gets nothing."
    </p>
    <h3>"Rounding"</h3>
    <p>
      "Prices have six decimal places, and money buys only whole shares. If that leaves 1% or more "
      "of an investment over, its round says how much. Each stake is rounded by itself, so they may "
      "not add up to exactly 100%, though the shares always do. In a sale, each holder’s total is "
      "rounded down to a cent. The spare cents go to the largest fractions dropped, and on a tie to "
      "whoever entered the story first, so the payouts add up to exactly the price."
    </p>
    <h3>"What’s left out"</h3>
    <p>
      "There’s no interest, vesting or anti-dilution, and a sale leaves out debts, fees and tax. "
      "“Worth” is just shares times the last round’s price. Your story is kept in this browser, "
      "and is sent nowhere."
    </p>
    <footer><button class="primary" on.click={on.close()}>"Done"</button></footer>
  </Dialog>
}

# Funding Round Notepad

Type a company's fundraising story, and see who owns what after each event.

```
Maya has 5,000,000 shares
Tom has 3,500,000 shares

Ana invests $500k at $5m cap or 20% discount

Seed at $10m pre-money
  Northwind invests $2.5m
  Pool to 10%

Priya gets 600,000 options at $0.25

Sell for $40m
```

The preview draws everyone's stake over time. The cursor chooses the moment whose table, price and
conversions are shown. Click a drop in a stake to divide it among the lines that caused it. The story
is kept in the browser, and Share puts it in a link or a spreadsheet. Help has the notation.

It's a page with no server, written in Stet. **Stet's pages are experimental,** and this one has been
tried only in Chromium.

    stet run --watch                   # serves the page
    stet prove --thorough
    stet test --thorough --scripts     # needs Chromium

## Which lines make up a round

A round's lines are those indented under it. A line that can't be read, or an event that's refused,
is left out, and the story goes on without it. The preview lists those lines over its figures.

- A line that's indented under a round, and has an amount before its last "at", never starts a round.
  If it can't be read, it's told how to write an investment, and the round goes on with its other
  lines. That holds under a commented-out round too, and under an unreadable line that looks like a
  round, by having no verb and either "at" and an amount, or a word such as "pre-money".
- Apart from that, a readable round starts a round whatever it's indented under, even a line that was
  left out or a commented-out round, and ends whatever was above it.
- A line that can't be read or is out of place takes the lines indented under it with it, and they're
  listed. Only a line that reads in full as a preference spares them. So "2x preference" with no
  indent is left out alone, but "11x preference" isn't.
- An unreadable line with "at", an amount and no indent is never told how to write a preference.
- A round still closes without a line of its own that can't be read.
- If a line would be a round but for its leading "#" or "##", the lines that are indented further than
  the "#" are left out, and told that their round is commented out. The comment isn't listed, and may
  be in any currency.
- It stays a plain comment if the round above is still waiting for its first line, since people keep
  a second valuation there. A line that can't be read counts as a first line, but a comment doesn't.
  Other comments change nothing, even a round that's both mistyped and commented out. So the lines
  under any of these do join the round above, if there is one.

In those rules, an amount is a figure with a currency's sign, a number from 1,000 up such as "40m",
or the word "thousand", "million" or "billion". A bare number from 1900 to 2099 is taken for a year.
So a round named "Series 1b" can't be indented under another, though "Series 2" and "2027 Bridge" can.

## Selling the company

"Sell for $40m" is a moment of its own. It only asks what would happen, so the story goes on as
before. Its price is in whole cents or pence. It's refused if nobody but the pool holds anything, or
if its shares would pass the trillion limit.

A round may have one indented line such as "1.5x preference" or "2x senior participating preference".
The multiple is 0 to 10, with up to two decimals, and the default is plain 1x. The terms cover all
the money that enters or converts in that round.

- Each investment line counts by itself. Its preference is its money times the multiple. It takes
  that or what its shares would get, whichever is more, and the preference on a tie. A participating
  one takes both.
- Preferences are paid first. They rank equally, except that a senior round and everything after it
  rank ahead of earlier rounds. A rank that can't be paid in full is paid in proportion.
- The rest goes equally to every share that takes part, including granted options. The pool gets
  nothing, and its options don't count.
- Money that's still waiting has a plain 1x preference, ranking with the latest round. A discount
  raises that to money ÷ (1 − discount), but the extra ranks last. A cap gives it shares to take
  instead: money ÷ cap of all the shares, counting every cap's but not the pool's, rounded down.
- Each holder's exact total is rounded down to a cent. The spare cents go to the largest fractions
  dropped, and on a tie to the holder who entered the story first.
- Debts, fees and tax are left out.

The sale's moment shows its price, what one share gets and the total of the preferences, up to which
shares get nothing. Under those are each payout, beside its stake, and each investment's choice.

Where the ticket was silent:

- "What its shares would get" is what an investment would be paid if it alone gave up its preference.
  That frees money, so it can be more than its shares times what one share gets. With $6m and a $2m
  preference, a fifth of the shares would get $1.2m, though a share gets $0.50 of the other $4m.
- A sale is an event, so it ends the founding. A founder below it has the same shares, but gets them
  in a moment of their own, which the chart draws as a drop for the others.
- The trillion limit counts every cap's shares, taken or not, and leaves out the pool's.
- Someone enters the story at their first line that counts, even if that's money that waits.
- The multiple comes first, and can't be left off.
- The pool has a row, with nothing in it. A stake is the usual one, so it counts the pool and not a
  cap's shares. Figures other than payouts are rounded down, so one may be a spare cent short.
- The margin has a payout in short, such as $4.08m. The download has two more columns if there's a
  sale.

## Exercise prices

A grant to a person may end with the price of each option, as in "Priya gets 600,000 options at
$0.25". Each grant keeps its own price, and one without a price is free. A price on shares or on the
pool, or one that can't be read, leaves its line out. A price changes no holding, stake, drop or
round's price, and nor does it change the pool, "Worth" or a cap's shares.

A grant's cost is its options times its price, and its moment shows both figures in full. In a sale:

- The cost is added to the money that goes to the shares, and investors choose with it counted.
- The grant gets what its options get as shares, less its cost. A holder's payout is their total
  after costs, and its percentage is still of the sale's price.
- A grant is exercised only if a share then gets more than its price. Otherwise it pays nothing and
  gets nothing, and its options take no part. Each grant counts by itself, so a holder's other shares
  or grants never pay for one that would lose.
- The sale's moment lists each priced grant, with its options, its cost and what it gets after that.
- "What its shares would get" counts the grants that would be exercised if that investment gave up
  its preference, even those that aren't as things stand.
- A cap's shares and the trillion limit count every granted option, exercised or not.
- A price is read as any amount is. So it can set the story's currency, and has up to six decimals.
  "$0" isn't read, and nor is "$1.125", which might mean thousands. "$1.1250" is.
- A cost is shown exactly. What a grant gets is rounded down, so it may be a spare cent short.

## The rules

These are **proved** of the calculations, whenever they give an answer. The proofs begin with the
events that were read from the notepad, and end with the figures that the page is given to draw.
Reading and drawing are only tested, as the last list says.

**The story**

- Shares are whole numbers, and the holdings add up to the total issued. The ownership table is
  given one row for each holder, with their own shares, stake and change.
- Each moment is its own event applied to the moment before. So a refused event changes nothing:
  not the table, the waiting investments or the last price.
- Each event that was read becomes one moment, in order, or is listed as refused. It's refused only
  for a reason that's true of it at that moment.
- The founding is never refused whole. Each of its lines gives its shares, or is listed as refused
  for a reason that's true of it after the lines above.
- "Maya has 4m shares" never adds to a holding. It's refused if she already holds anything, and the
  same goes for the pool. "Gets" adds. So does "Priya has 1m options", which is read as a grant.
- A line that gives shares issues just those, a grant only moves options out of the pool, and an
  early investment only waits.
- A grant moves the same options whatever its exercise price, and a round is worked out from the
  holdings and the waiting money alone. Each priced grant is remembered through every later event.
- The cursor's line chooses the last moment that begins on or above it, or else the first moment.
- The parts of a drop add up exactly to the fall in that person's stake since the moment before, and
  each is within 0.01 points of its exact cost.

**A round**

- It's refused if its new investors, its pool and its early investors are promised the whole
  post-money valuation or more between them. Caps that add up to the whole company are refused
  without a round.
- Its price is the highest, to six places, at which the earlier shares, the waiting investments, the
  top-up and the new money fit the valuation.
- Nobody pays under 0.0001 a share. A round that's refused for that blames its own price if that's
  too low, and otherwise the first early investor whose price would be.
- Each early investor is issued, once, the whole shares that their money buys at the lower of the
  cap's price and the discount's, never with both taken off. They then stop waiting.
- "Cap or discount" is given those same shares, both prices, and the term whose price was paid.
- Each new investor is issued the whole shares that their money buys. Nobody else gets any, apart
  from the pool.
- Each investment's shares at the price paid, plus what's left over, come to exactly its money. The
  leftovers that the page is given are all those of 1% or more, and no others.
- The pool ends at its target or above. A top-up, in a round or not, is the fewest shares that get
  there.
- New money buys its part of the post-money, so $2m of $10m buys 20% of the finished table.
- Capped money gets at least its part of the cap, and just that if the cap applied. So $500k at a
  $5m cap gets at least 10% of the shares, before the new money and the top-up.

Those last two rules hold apart from rounding. An investment may be a share short, and the total
may be off by about a share for each investment, or more with a large pool. Rounding prices may also
move a stake by four millionths of itself if the lowest price paid is 0.50, and by about 2% of
itself at 0.0001. `rules/stakes.stet` has the exact bounds.

**A sale**

- It leaves the company just as it was, so the next event finds the same holdings and waiting money.
- The payouts add up to exactly the sale's price, and none is negative. The table and the download
  are given those same payouts, in one row for each holder, and nothing for the pool.
- Each payout is its holder's exact total after costs, rounded down to a cent, and at most one spare
  cent. Spare cents go to the largest fractions, and on a tie to the earlier in the list of holders.

Before that rounding:

- Each investment has the preference, rank and shares that its terms give it, whether it has
  converted or is still waiting. The ranks are paid in order, and the one at which the money runs
  out is paid in proportion.
- Nothing is paid on shares, and no grant pays its cost, unless the price passes the total of the
  preferences. Then every preference that's taken is paid in full, and each share that takes part
  gets the same, before costs.
- An investment gives up its preference only if its shares get more. None would do better if it
  alone made its other choice, even if that changed which grants were exercised.
- A priced grant gets its options times whatever a share gets above its price. If a share gets no
  more than that, the grant pays nothing, gets nothing and takes no part.

These are **only tested**:

- Reading the notepad. Generated terms are typed out and read back.
- Which lines make up a round or the founding, which are left out as unreadable, and the story's
  currency. So a line can still change how others are read, even if it's a sale or a comment, is
  refused or only adds an exercise price. Generated stories, with mistyped and commented-out rounds
  at any indent, agree with a model of which line goes with which.
- The refusals that are made while reading: a 100% pool or discount, an investment as large as its
  cap, and a figure that's past the limit. A round is refused whole if its pool is 100%, or if one
  investor's money is past the limit.
- Which spellings of a name are one holder, which names are the pool's, and which verbs mean "has".
- That a round agrees with a model that goes round the circular sum as a spreadsheet would.
- That a sale's holders are listed in the order that they entered the story, which settles a tie for
  a cent.
- The figures that explain a sale: what one share gets, the total of the preferences, the two
  amounts beside each choice, and each priced grant's row. These and the payouts agree with a model
  that tries every set of choices.
- That a whole story has the same holdings, drops and rounds with its exercise prices as without.
- The percentages that a refusal quotes, and the values of the limits, such as 0.0001, which the
  claims share with the code.
- That extreme figures don't overflow or panic. Arithmetic that the compiler couldn't prove safe is
  **checked at run time**, so it would stop, and not give a wrong figure.
- Everything that the page draws, saves and shares, including the margin, the chart and whether
  every row that a table is given can be reached. That a story outlasts a killed browser was tried by
  hand, and a test only checks where it's kept.

REVIEWS.md lists the bugs that have been found in these parts.

## Where the brief was silent

- A cap is post-money, as in a standard SAFE. It counts the earlier shares and all that convert, but
  not the round's new money or top-up. There are no pre-money caps.
- The total issued is fully diluted: it includes options and the pool. A pool's target counts only
  options that haven't been granted, and a top-up never shrinks it.
- A top-up that's indented under a round comes out of the pre-money. Any other dilutes everyone.
- A round's price is rounded down to six places, and a cap's or a discount's is rounded up. A round
  is refused if someone's money wouldn't buy one share. If the cap and the discount give the same
  price, the discount is said to apply.
- Money that buys no whole share changes no figure, and still counts as raised. Where it's 1% or more
  of a line's money, new or converting, the round shows the exact amount under its table.
- A line with "invests" or "lends" that can't be read under a round is told how to give its terms if
  it mentions a cap or a discount. Otherwise it's told how to write an investment if "at" follows its
  money, or a preference if it mentions one's multiple, or else an amount. One with a bad amount, in
  the wrong currency or with no investor's name is still told just that.
- The first run of lines that give out shares is one moment, the founding. A line that would count a
  holding twice, or take the total past the limit, is left out alone, and doesn't end it. Any other
  event does, even one that's then refused, so that mending it later doesn't regroup the story. A line
  that can't be read, or that no company could accept, such as "Pool to 100%", isn't an event.
- "Has", "holds" and "owns" mean the same. Granted options are a holding, but money that's waiting
  isn't. A line that gives a person options is a grant whatever its verb, and always adds.
- A story has one currency, which is that of the first amount that can be read. Commas mark
  thousands, and a figure that seems to be the other way round, such as 500.000 or 0,250m, isn't read.
- Names that differ only in capitals, or in commas or full stops at the ends of words, are one holder,
  who goes by the first spelling. So "Acme Inc" is "Acme, Inc.", but "JP" isn't "J.P."
- The pool's names end in "pool" or "ESOP", and have no words but those and "the", "staff",
  "employee", "equity", "stock", "share", "option" and "options". So "Pool", "ESOP" and "Equity pool"
  all work alike, and none is paid in a sale.
- A line that gives shares or options to any other name with "ESOP" or "option pool" among its words,
  whatever their capitals or punctuation, is left out and told to say "Option pool". Such a name may
  still invest, unless it ends in "option pool". Any other name is a person's, and is paid in a sale.
  That's "Tim Pool", but also "Pool:" and "Equity pool (unallocated)".
- A drop is divided in proportion to the new shares that each line caused.
- The limits are a trillion shares, a trillion in money, and a least price of 0.0001. Prices keep six
  places even there, where rounding can turn 50% into 50.23%. A round is refused if a cap or a
  discount would convert below that price, since six places can't quote it fairly.
- The tables of ownership, payouts and priced grants each show every row, or say how many there are
  and have buttons for their other pages. A page has 25 rows unless another size is chosen, which
  lasts while that table is on show. A table of up to 25 rows that fits on its page has no buttons.
- A link that has lost the end of its story isn't opened. If the story can't be saved, the browser
  asks before the tab is closed.
- There's no interest, vesting or anti-dilution.

## The code

In site/src, `rules/` has the arithmetic and its claims, `story/` reads the text and derives what's
shown, and `views/` draws it. The page's state is in the files beside `app.stet`.

To read the claims, start at `tell`. It claims `Outcome.follows` of each moment, which for a round
includes `Closing.settles`. `rules/stakes.stet` derives each investor's stake from that, counting in
shares so that it also checks the formulas in `rules/pricing.stet`. `rules/leftover.stet` derives
what's left of their money. For a sale, `Outcome.follows` includes `Proceeds.settles`, and the
lemmas in `rules/sale.stet` and `rules/waterfall.stet` derive what must never go wrong. A sale
counts in big integers, since caps and discounts can have any common denominator. It treats a priced
grant as it does an investment, but with a cost for its shares to beat in place of a preference.

The notepad, tables, panes, menus, dialogs, toasts and tooltips are Stet's own parts. The chart is
drawn by hand, since this copy of Stet has no part for charts.

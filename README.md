# Funding Round Notepad

This web page shows a founder what raising money would do to her stake. She types the company's
story as a list of events, and sees who owns what after each one, and who would get what in a sale.

The page has no server. It's written in Stet, and this command serves it at http://127.0.0.1:8080:

    stet run --watch

## A first story

Choose "New story" and then "Blank page", and paste this into the notepad.

```
Maya has 5,000,000 shares
Tom has 3,500,000 shares

Ana invests $500k at $5m cap or 20% discount

Seed at $10m pre-money
  Northwind invests $2.5m
  Pool to 10%

Priya gets 600,000 options at $0.25

Sell for $40m
```

Each event is a *moment*, and the cursor chooses which one is shown.

- **Click the Seed's line.** A share costs $0.92647, and Maya has 37.06%. Ana has 944,444 shares,
  Northwind has 2,698,414 and the pool has 1,349,207.
- **Click "−21.76" on the chart.** The page divides that drop in Maya's stake among its causes.
- **Click the last line.** One share gets $3.150784. Maya is paid $15,753,922.71, and Priya is paid
  $1,740,470.72.

The story is kept in the browser. "Share" puts it in a link, or downloads its tables as a
spreadsheet. The buttons under the notepad add a sample of each event.

## The notation

Put one event on each line, in the order that they happen.

| Write | To |
|-|-|
| `Maya has 4m shares` | Give someone their first shares. "Holds" and "owns" mean the same. |
| `Maya gets 1m shares` | Issue more shares, whatever they already hold. |
| `Option pool has 1m shares` | Set options aside for staff. |
| `Pool to 10%` | Top up the pool to that part of the company. |
| `Priya gets 50k options` | Grant free options from the pool. |
| `Priya gets 50k options at $0.25` | Grant options that each cost that much to exercise. |
| `Ana invests $500k at $5m cap or 20% discount` | Take early money, which waits for the next round. Give either term, both, or just the word "early". |
| `Seed at $10m pre-money` | Begin a round. "Post-money" includes its new money. |
| `Sell for $40m` | Ask what everyone would get at that price. |

Indent a round's own lines under it. It needs an investor, and may have one pool target and one
preference.

| Write under a round | To |
|-|-|
| `Northwind invests $2.5m` | Buy shares at the round's price. "Lends" means the same as "invests". |
| `Pool to 10%` | Top up the pool as part of the round. |
| `2x senior participating preference` | Say how the round's money is repaid in a sale. "Senior" and "participating" are optional. |

A number may end in k, m or b, money may be in $, £ or €, and "#" begins a comment. A line that can't
be read, or an event that's refused, is *left out*. The page lists it with the reason, and the story
goes on without it.

## What's proved and what's only tested

The calculations are proved, and the reading and the drawing are only tested. The proofs begin with
the events that were read from the notepad, and end with the figures that the page is given to draw.

The rules follow, by subject. **A rule is proved only if it's in a list that says so,** and then it
holds for every story, whenever the calculation gives an answer. All the others are only tested.

- Generated terms are typed out and read back, and generated stories are compared with three slow
  models. One says which line goes with which, one solves a round as a spreadsheet would, and one
  tries every set of choices in a sale.
- It's only tested that extreme figures don't overflow or panic. Arithmetic that the compiler
  couldn't prove safe is checked at run time, so it would stop, and not give a wrong figure.
- The percentages that a refusal quotes are only tested. So are the values of the limits, such as
  0.0001, since the proofs share those with the code.
- That a story outlasts a killed browser was tried by hand. A test only checks where it's kept.

## Shares, the pool and the story

The total issued includes options and the pool. Granted options are a holding, but waiting money
isn't. A line that gives a person options is a grant, whatever its verb.

The first run of lines that give out shares is one moment, the *founding*. Any other event ends it,
even a sale or one that's then refused, and a founder below that dilutes the others. A line that
can't be read, or that no company could accept, such as "Pool to 100%", isn't an event.

These rules are **proved**:

- Shares are whole numbers, and the holdings add up to the total issued. The ownership table is
  given one row for each holder, with their own shares, stake and change.
- Each event that was read becomes one moment, in order, or is listed as refused for a reason that's
  true of it. Each moment is its own event applied to the moment before, so a refused event changes
  nothing.
- The founding is never refused whole. Each of its lines gives its shares, or is refused alone for a
  reason that's true of it after the lines above.
- A line that says what shares someone has is refused if they already hold anything, and the same
  goes for the pool. "Gets" adds to a holding, and so does a grant.
- A line that gives shares issues just those, a grant only moves options out of the pool, and early
  money only waits.
- A top-up is the fewest new shares that bring the pool to its target or above. It counts only
  options that haven't been granted, and never shrinks the pool. Outside a round, it dilutes everyone.
- The cursor's line chooses the last moment that begins on or above it, or else the first moment.
- A drop is divided in proportion to the new shares that each line caused. The parts add up exactly
  to the fall in that person's stake, and each is within 0.01 points of its exact cost.

## Rounds and early money

A cap is post-money, as in a standard SAFE. It counts the earlier shares and all that convert, but not
the round's new money or top-up.

Some terms are refused as they're read. Those are a 100% pool or discount, an investment as large as
its cap, and a figure that's past a limit. A round is refused whole if its pool is 100%, or if one
investor's money is past the limit.

These rules are **proved**:

- A round is refused if its new investors, its pool and its early investors are promised the whole
  post-money valuation or more between them. Caps that add up to the whole company are refused
  without a round.
- A round's price is the highest, to six places, at which the earlier shares, the waiting money, the
  top-up and the new money fit the valuation. So its top-up comes out of the pre-money.
- Each early investor is issued, once, the whole shares that their money buys at the lower of the
  cap's price and the discount's, never with both taken off. Those two prices are rounded up.
- "Cap or discount" is given those same shares, both prices, and the term whose price was paid. On a
  tie, that's the discount.
- Each new investor is issued the whole shares that their money buys, and nobody else gets any, apart
  from the pool. A round is refused if someone's money wouldn't buy one share.
- Nobody pays under 0.0001 a share. A round that's refused for that blames its own price if that's
  too low, and otherwise the first early investor whose price would be.
- Each investment's shares at the price paid, plus what's left over, come to exactly its money. The
  page is given each leftover of 1% or more to show, and no others.
- New money buys its part of the post-money, so $2m of $10m buys 20% of the finished table.
- Capped money gets at least its part of the cap, and just that if the cap applied. So $500k at a
  $5m cap gets at least 10% of the shares, before the new money and the top-up.

Those last two rules hold apart from rounding, which "Known limits" describes. Money that buys no
whole share changes no figure, and still counts as raised.

## Selling the company

A sale's price is in whole cents or pence. A preference begins with its multiple, which is from 0x to
10x with up to two decimals.

These rules are **proved**:

- A sale leaves the company just as it was, so the story goes on as before.
- It's refused if nobody but the pool holds anything, or if its shares would pass a trillion. That
  counts every granted option and every cap's shares, taken or not, but not the pool's.
- The payouts add up to exactly the price, and none is negative. The table and the download are given
  those same payouts, in one row for each holder, with nothing for the pool.
- Each payout is its holder's exact total after costs, rounded down to a cent, and at most one spare
  cent. Spare cents go to the largest fractions dropped, and on a tie to the earlier holder.

These are **proved** of the exact totals, before that rounding:

- Each investment line has its own preference, which is its money times its round's multiple. A
  round's terms cover all the money that enters or converts in it, and are a plain 1x by default.
- Preferences rank equally, except that a senior round and everything after it rank ahead of earlier
  rounds. The ranks are paid in order, and the one at which the money runs out is paid in proportion.
- Nothing is paid on shares, and no grant pays its cost, unless the price passes the total of the
  preferences. Then each preference that's taken is paid in full, and the rest goes equally to every
  share that takes part. Granted options do, and the pool's don't.
- A participating investment takes both its preference and its shares. Any other gives up its
  preference only if its shares get more. None would do better if it alone made its other choice,
  even if that changed which grants were exercised.
- Waiting money has a plain 1x preference, which ranks with the latest round. A discount raises that
  to money ÷ (1 − discount), but the extra ranks last.
- A cap gives waiting money shares to take instead, which are money ÷ cap of all the shares, rounded
  down. That counts every cap's shares and every granted option, exercised or not, but not the pool's.

The order of the holders, and the figures that explain a sale, are only tested:

- Holders are in the order that they entered the story. Someone enters at their first line that
  counts, even if that's money that waits.
- The sale's moment shows its price, what one share gets and the total of the preferences. Beside each
  payout is its part of the price and the holder's usual stake, which counts the pool and not a cap's
  shares. The margin has a payout in short, such as $4.08m, and the download gains two columns.
- Each investment is shown with its preference and what its shares would get, which is what it would
  be paid if it alone gave up that preference. That counts the money that it would free, and the
  grants that would then be exercised.
- Amounts other than payouts are rounded down, so one may be a spare cent short.

## Exercise prices

Only a grant to a person may have a price. A price on shares or on the pool, or one that can't be
read, leaves its line out. A grant's *cost* is its options times its price.

These rules are **proved**:

- A grant moves the same options whatever its price, and a round is worked out from the holdings and
  the waiting money alone. Each grant keeps its own price through every later event.
- In a sale, a grant is exercised only if a share then gets more than its price. Its cost joins the
  money that goes to the shares, and it gets what its options get as shares, less that cost.
- Otherwise it pays nothing, gets nothing and takes no part. So a holder's other shares or grants
  never pay for one that would lose.

It's only tested that a whole story has the same holdings, drops, rounds and "Worth" with its
exercise prices as without. A grant's moment shows its price and cost exactly, and a sale lists each
priced grant with its options, its cost and what it gets after that.

## How lines are read

All of this is only tested. So one line can still change how others are read, even if it's a sale or
a comment, or is refused.

**Numbers.** A story has one currency, which is that of the first amount that can be read. Money has
up to six decimals, and can't be zero. Commas mark thousands, so a figure that seems to be the other
way round, such as 500.000 or 0,250m, isn't read. Nor is "$1.125", though "$1.1250" is.

**Names.** Names that differ only in capitals, or in commas or full stops at the ends of words, are
one holder, who goes by the first spelling. So "Acme Inc" is "Acme, Inc.", but "JP" isn't "J.P."

- The pool's names end in "pool" or "ESOP", and have no words but those and "the", "staff",
  "employee", "equity", "stock", "share", "option" and "options".
- A line that gives shares or options to any other name with "ESOP" or "option pool" among its words,
  however they're punctuated, is left out and told to say "Option pool". Such a name may still
  invest, unless it ends in "option pool".
- Any other name is a person's, such as "Tim Pool".

**Indents.** A round's lines are those indented under it, and it closes without any that can't be
read.

- A line that can't be read or is out of place takes the lines indented under it with it, and they're
  listed too. Only a line that reads in full as a preference spares them. So "2x preference" with no
  indent is left out alone, but "11x preference" isn't.
- A readable round starts a round whatever it's indented under, and ends whatever was above it.
- The exception is a line under a round that has an amount before its last "at", which never starts a
  round. Unless it's a readable investment or gives shares or options, it's taken for a mistyped
  investor. That holds under a commented-out round too, and under an unreadable line that has no verb
  and either "at" and an amount, or a word such as "pre-money".
- An *amount* there is a figure with a currency's sign, a number from 1,000 up such as "40m", or the
  word "thousand", "million" or "billion". A bare number from 1900 to 2099 is taken for a year.

**Comments.** To see the company without a round, put "#" or "##" before it, in any currency. The
lines that are indented further than the "#" are then listed as commented out, but the comment isn't.
Other comments change nothing.

It stays a plain comment if the round above is still waiting for its first line, since people keep a
second valuation there. A line that can't be read counts as a first line, but a comment doesn't.

**Advice.** A line that can't be read is told how to write what it seems to mean.

- A mistyped investor with neither "invests" nor "lends" is told how to write an investment.
- Under a round, a line with one of those verbs is told how to give its terms if it mentions a cap or
  a discount. Otherwise it's told how to write an investment if "at" follows its money, or a
  preference if it mentions one's multiple, or else an amount. One with a bad amount, the wrong
  currency or no name is told just that.
- A line with "at", an amount and no indent is never told how to write a preference.

## The page

Everything that the page draws, saves and shares is only tested.

- The tables of ownership, payouts and priced grants each show every row, or say how many there are
  and have buttons for their other pages. A page has 25 rows unless another size is chosen, which
  lasts while that table is on show. A table of up to 25 rows that fits on its page has no buttons.
- A link that has lost the end of its story isn't opened.
- If the story can't be saved, the browser asks before the tab is closed.

## Known limits

**What it leaves out**

- There's no interest, vesting or anti-dilution, and there are no pre-money caps.
- A sale leaves out debts, fees and tax.
- A company can have up to a trillion shares, and an amount can be up to a trillion.

**Rounding**

- An investment may be a share short, and the total may be off by about a share for each investment,
  or more with a large pool. Rounding prices may also move a stake by four millionths of itself if
  the lowest price paid is 0.50, and by about 2% of itself at 0.0001. `rules/stakes.stet` has the
  exact bounds.
- So with very few shares, or near the least price of 0.0001, a round can miss its terms with no
  warning. At that price, 50% can become 50.23%.
- Waiting money under half a cent is shown as "$0".

**Lines that may not mean what you expect**

- Every word before the verb is part of the name, so "Maya now" is another holder. A curly apostrophe
  makes another holder too.
- "Pool:" and "Equity pool (unallocated)" are people, and are paid in a sale.
- "Priya has 1m options", typed twice, adds twice.
- An unindented sale ends a round, so a pool below it is topped up outside the round.
- An exercise price can set the story's currency.
- A round that's both mistyped and commented out is a plain comment, so its lines join the round
  above.
- A round named "Series 1b" can't be indented under another, though "Series 2" and "2027 Bridge" can.

**In the browser**

- Stet's pages are experimental, and this one has been tried only in Chromium.
- The download doesn't mention waiting money.
- A printout blanks the current moment's lines, and is cut to one page.
- A link does nothing if it's the first thing opened after a crash.
- An edit can take over a second with 1,000 grants.

## Working on the code

A change has to pass both of these commands, and the second needs Chromium.

    stet prove --thorough
    stet test --thorough --scripts

In site/src, `rules/` has the arithmetic and its claims, `story/` reads the text and derives what's
shown, and `views/` draws it. The page's state is in the files beside `app.stet`. Each `.tests` file
is named for its subject, and those whose names end in `helpers` have what the others share.

To follow a line through `story/`, start at `script.stet`, which gathers lines into events.
`statement.stet` has the grammar, and `names.stet` says whose a name is. `reading.stet` guesses what a
bad line meant, `outline.stet` knows which line is under which, and `wording.stet` has the messages.

To read the claims, start at `tell` in `story/story.stet`. It claims `Outcome.follows` of each moment.
For a round, that includes `Closing.settles`, from which `rules/stakes.stet` derives each investor's
stake and `rules/leftover.stet` what's left of their money. For a sale, it includes
`Proceeds.settles`, from which the lemmas in `rules/sale.stet` and `rules/waterfall.stet` derive what
must never go wrong.

The notepad, tables, panes, menus, dialogs, toasts and tooltips are Stet's own parts. The chart is
drawn by hand, since this copy of Stet has no part for charts.

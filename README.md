# Funding Round Notepad

Type a company's fundraising story, and see who owns what after each event.

```
Maya has 5,000,000 shares
Tom has 3,500,000 shares

Ana invests $500k at $5m cap or 20% discount

Seed at $10m pre-money
  Northwind invests $2.5m
  Pool to 10%

Priya gets 600,000 options
```

The preview draws everyone's stake over time. The cursor chooses the moment whose table, price and
conversions are shown. Click a drop in a stake to divide it among the lines that caused it. The story
is kept in the browser, and Share puts it in a link or a spreadsheet. Help has the notation.

It's a page with no server, written in Stet. **Stet's pages are experimental,** and this one has been
tried only in Chromium.

    stet run --watch                   # serves the page
    stet prove --thorough
    stet test --thorough --scripts     # needs Chromium

## The rules

These are **proved**, for every call that returns:

- Shares are whole numbers, and the holdings add up to the total issued. So do the rows that the
  ownership table is given.
- When a round closes, each early investor is issued the whole shares that their money buys at the
  lower of the cap's price and the discount's, never with both taken off. They then stop waiting, so
  they can't convert twice.
- A round is refused if its new money, its pool and its early investors are promised the whole
  post-money valuation or more. Caps that add up to the whole company are refused without a round.
- A round's price is the highest, to six places, at which all that's spoken for fits the valuation.
- After a round, the pool is at its target or above. A top-up issues the fewest shares that get there.
- The parts of a drop add up exactly to the drop, and each is within 0.01 points of its exact cost.

Those proofs take as given the formulas in `rules/pricing.stet` for what's spoken for and for what a
cap is measured against, and the code that hands them a round's figures. These are **only tested**:

- Those formulas and that code. Generated rounds are compared with a model that goes round the
  circular sum as a spreadsheet would, for the price, the shares and whether the round is refused.
- That conversions and the pool don't dilute a round's new investors, apart from rounding.
- Reading the notepad, including its refusal of a 100% pool or discount, or of an investment as large
  as its cap.
- That extreme figures are refused and don't overflow.
- Everything that the page draws, saves and shares.

## Where the brief was silent

- A cap is post-money, as in a standard SAFE. It counts the earlier shares and all that convert, but
  not the round's new money or top-up. There are no pre-money caps.
- The total issued is fully diluted: it includes options and the pool. A pool's target counts only
  options that haven't been granted, and a top-up never shrinks it.
- A top-up that's indented under a round comes out of the pre-money. Any other dilutes everyone.
- A round's price is rounded down to six places, and a cap's or a discount's is rounded up. A round
  is refused if someone's money wouldn't buy one share.
- A line that can't be read, or an event that's refused, is left out, and the story goes on without
  it. The preview lists those lines over its figures.
- A drop is divided in proportion to the new shares that each line caused.
- The limits are a trillion shares, a trillion in money, and a least price of 0.0001.
- There's no interest, vesting, anti-dilution or liquidation preference.

## The code

In site/src, `rules/` has the arithmetic and its claims, `story/` reads the text and derives what's
shown, and `views/` draws it. The page's state is in the files beside `app.stet`.

The notepad, table, panes, menus, dialogs, toasts and tooltips are Stet's own parts. The chart is
drawn by hand, since this copy of Stet has no part for charts.

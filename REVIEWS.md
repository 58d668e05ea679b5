# Reviews

Of the bugs below, 4 and 6 are open. 1, 2 and 5 are fixed, and the owner kept 3 as it is. README.md
has today's rules, including those for a commented-out round and a pool by another name.

## 2027-01-08, of 5152a9a

I read the code and its claims, and drove the built page in Chromium. On 3,288 generated stories, the
rounds' prices and tables, the payouts, the grants' rows and "what its shares would get" all agreed
with a model of my own, written from README.md. They mixed caps, discounts, pools, every kind of
preference and priced grants. I also tried the limits, odd names, mistyped and indented lines, long
tables, the download, a phone's width, Undo, two tabs, links and a killed browser. I found no wrong
sum, panic or lost story.

### Bugs, worst first

In a story, a slash separates lines, and each "→" is one indent.

**1. A table hides holders, with no sign of it and no next page.**

- Input: twenty lines from "P1 has 1,000 shares" to "P20 has 1,000 shares", then "Pool to 10%", then
  five from "P21 gets 1,000 shares" to "P25 gets 1,000 shares". At the last line, set "Rows per page"
  to 10. Then put the cursor on line 1.
- Right: all twenty founders, or a way to reach the rest. SPEC.md says that the holdings always add
  up to the total issued.
- Seen: P1 to P10, who hold 10,000 shares, over "20,000 shares in all". The page buttons, the count
  of rows and "Rows per page" are gone. That happens at any moment with 11 to 25 rows. After page 2
  of a long table, an eleven-holder story showed only P11. The tables of payouts and of priced grants
  do it too: a $1m sale to twenty holders listed ten payouts, which came to $500,000.

**2. A mistyped round's investors buy into the round before, at its price.**

- Input: "Maya has 8m shares / Seed at $8m pre-money / → North invests $2m / 2027 Series A Preferred
  at $40m / → Harbor invests $5m". Line 4 lacks "pre-money".
- Right: lines 4 and 5 are left out, and Maya keeps 80%. README.md leaves out a line that's indented
  under one that can't be read, unless that's a preference, and line 4 is a round. Without "2027",
  that's what happens.
- Seen: only line 4 is listed, and it's told how to write a preference. Harbor joins the Seed at $1 a
  share, so the Seed raises $7m, Harbor has 33.33% and Maya 53.33%. It's the same if line 4 is "2nd
  round at $40m, 2x preference", "Apex preferred round at $40m" or "Senior preferred round at $40m
  premoney".

**3. A round counts although it's indented under a line that can't be read, as does what follows.**

- Input: "Maya has 8m shares / Plan B, not agreed: / → Lee gets 1m shares / → Seed at $8m pre-money /
  →→ North invests $2m / → Tom gets 1m shares".
- Right: by that same rule in README.md, lines 2 to 6 are left out, and Maya has 100%.
- Seen: only lines 2 and 3 are listed. Lee is left out, but the Seed and Tom count, and Maya has
  72.73%. A test in script.tests expects every round to count, so the owner may prefer to change the
  rule.

**4. A link does nothing if it's the first thing opened after a crash.**

- Input: in a new profile, type "Crash has 9 shares", and kill the browser two seconds later. Start
  it again, and open a link to "Other has 5 shares".
- Right: "Replace your story?", as at any other time.
- Seen, three times of three: the typed story is back, but there's no question, and the link's story
  isn't opened. Nothing is lost.

### For the owner to decide

Each of these follows README.md, and could still hurt someone.

- **Options that nobody exercises enlarge a cap's payout.** With "Maya has 1m shares / Pool has 1m
  shares / Priya gets 1m options at $50 / Ana invests $100k at $1m cap / Sell for $10m", Priya gets
  nothing, and Ana's 10% gets $1,818,180.33. Without the grant it gets $999,999.10. Maya pays the
  difference. This belongs with README.md's open question.
- **A pool by another name is paid in a sale.** With "Maya has 8m shares / ESOP has 2m shares / Sell
  for $10m", ESOP gets $2m of what would be Maya's $10m, with no warning. So does "Equity pool".
- **Saying twice what options someone has doubles them.** "Priya has 1m options", typed twice, gives
  her 2m with no warning, though the same line about shares is left out.
- **A curly apostrophe makes another holder.** "O'Brien has 2m shares / O’Brien has 2m shares" counts
  both, in two rows that look alike.
- **One exercise price in the wrong currency can leave out every round.** If "at £0.25" is the first
  amount, each line in dollars is listed as the mistake, and the grant isn't.
- **A sale that's typed inside a round moves the pool out of it.** With "Maya has 8m shares / Seed at
  $8m pre-money / → North invests $2m / Sell for $40m / → Pool to 20%", no line is listed, and Maya
  ends with 64%. Without the sale she has 60%.
- **The least price moves stakes.** "Maya has 10b shares / Seed at $1,009,000 pre-money / → North
  invests $1,009,000" gives North 50.22% for half the post-money, and so a majority.
- **A long list of grants is slow to edit.** In single runs, a keystroke took 0.4 s with 300 grants,
  1.5 s with 1,000 and 6 s with 2,000.

## 2027-01-08, of cb1df23

The code is the same as in the review above, so I looked elsewhere, in the built page in Chromium.

- After each of about 1,650 random edits, the chart, margin and preview matched a second page that
  was given the whole story at once. About 1,040 drops agreed with my own sums, and each part named
  the right line.
- I tried about 40 odd stories, sorting by every column, the Tab key, an input method, zoom, dark and
  high-contrast colors, a phone on its side, and printing.
- No story was lost to Back, a frozen tab, two links in a row, or closing the tab just after a key.
  With storage blocked, the page says that it can't save.
- A keystroke took under half a second with 5,000 investors in a round, with 1,000 waiting, and with
  200 different caps and 20 sales.

I found two more bugs, and no wrong sum or panic. The numbers go on from those above.

### Bugs, worst first

**5. One mistyped investor cuts off the rest of the round, and changes who pays for its pool.**

- Input: "Maya has 8m shares / Seed at $8m pre-money / → North invests $2m / → Harbor invest $1m at
  $8m pre-money / → Pool to 20%". Line 4 has "invest" for "invests".
- Right: line 4 is left out alone, so a share costs $0.75, Maya has 60% and North 20%. README.md says
  that a round closes without a line of its own that can't be read, and that a top-up that's indented
  under a round comes out of the pre-money. That's what happens if line 4 has "invests", which can't
  be read either.
- Seen: line 4 is refused as a round with no investors, and no other line is listed. But the pool is
  topped up "outside a round", so a share costs $1.00, Maya has 64% and North 16%. It's the same with
  "puts in".
- The round's other lines are dropped. In place of line 5, put "→ Lee invests $1m / → 2x preference /
  Sell for $5m". Lee and the preference are told to go under a round, where they already are, and
  Maya is paid $3m in place of nothing.

**6. A printout blanks out the lines of the moment that it shows.** Nothing promises printing, so this
is a small one.

- Input: with the opening story at its Seed, print to a PDF on Letter paper, with backgrounds off, as
  they are by default.
- Right: lines 12 to 14 are on the paper, since they're the terms behind its table.
- Seen: those lines are blank, as are the chart's bands after the Seed. With backgrounds on they
  print. Either way there's just one page, which cuts off long lines, "Worth" and the price's sum.

### For the owner to decide

None of these breaks a rule in README.md, and each could still hurt someone.

- **Commenting out a round moves its investors into the round before.** With "Maya has 8m shares /
  Seed at $8m pre-money / → North invests $2m / # Series A at $40m pre-money / → Harbor invests $10m",
  Harbor buys at the Seed's price. Maya has 40%, against 64% with the round and 80% without it, and no
  line is listed. It's a likely way to ask "what if we skip this round?"
- **Any word before the verb makes a new holder.** After "Maya has 8m shares", the line "Maya now has
  8m shares" issues 8m more to "Maya now", with no warning. "Then Maya gets…" and "// Tom has…" do
  the same. "Option pool: has…" and "Option pool (unallocated) has…" are people, and are paid in a
  sale.
- **The download leaves out the warning about waiting money.** With "Maya has 8m shares / Ana invests
  $2m at $4m cap", the page says that Ana is promised 50% and isn't counted yet. The spreadsheet has
  Maya at 100.00% beside "Ana invests", and neither the amount nor the cap.
- **With very few shares, a round can miss its terms without the warning about whole shares.** With
  "Maya has 1 share / Tom has 1 share / Seed at $1m pre-money / → North invests $450k / → Pool to 7%",
  the pool gets 25%, and North gets 25% for 31% of the post-money.

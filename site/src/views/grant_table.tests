import test_tabs { css }
import ../helpers { grants, open_with, payouts, scene_title, write }
import ../story/story_helpers { three_grants }

with test_tabs

test "a sale shows each priced grant's cost and what it gets, and one payout for its holder" {
  tab = open_with([three_grants, "Sell for $7.5m", "Sell for $19.4m"])
  expect grants(tab) == [
    "Priya line 3 1,000,000 $0.10 $100,000 $1,900,000.00",
    "Priya line 4 500,000 $1.00 $500,000 $500,000.00",
  ]
  expect payouts(tab) == [
    "Maya $16,000,000.00 82.47% 72.73%",
    "Priya $2,400,000.00 12.37% 13.64%",
    "Lee $1,000,000.00 5.15% 4.55%",
    "Option pool $0.00 0.00% 9.09%",
  ]

  tab.click("Show Sale for $7.5m")
  expect grants(tab) == [
    "Priya line 3 1,000,000 $0.10 $100,000 $700,000.00",
    "Priya line 4 500,000 $1.00 $500,000 $0.00 not exercised",
  ]
  tab.click("line 4")
  expect scene_title(tab) == "Options for Priya" and tab.is_visible("$500,000")
}

test "the payouts and the margin are after costs, and free options aren't listed" {
  story = "Maya has 8m shares\nOption pool has 2m shares\nPriya gets 2m options"
  tab = open_with(["{story} at $0.50", "Sell for $9m"])
  expect tab.texts(css(".headline dd")) == ["$9,000,000.00", "$1.00", "$0.00"]
  expect payouts(tab)[..2]
    == ["Maya $8,000,000.00 88.89% 80.00%", "Priya $1,000,000.00 11.11% 20.00%"]
  tab.type("Following", "Priya")
  expect tab.texts(css(".margin li")).last() == "Line 4: $1m"

  write(tab, [story, "Sell for $9m"])
  expect tab.count(css(".grants")) == 0
}

test "beside a participating investor, one grant is exercised and a dearer one isn't" {
  tab = open_with([
    "Maya has 8m shares",
    "Pool has 2m shares",
    "Seed at $10m pre-money",
    "  North invests $2m",
    "  1x participating preference",
    "Priya gets 1m options at $0.50",
    "Lee gets 1m options at $2",
    "Sell for $12.5m",
  ])
  expect tab.texts(css(".headline dd")) == ["$12,500,000.00", "$1.00", "$2,000,000.00"]
  expect payouts(tab) == [
    "Maya $8,000,000.00 64.00% 66.67%",
    "North $4,000,000.00 32.00% 16.67%",
    "Priya $500,000.00 4.00% 8.33%",
    "Lee $0.00 0.00% 8.33%",
    "Option pool $0.00 0.00% 0.00%",
  ]
  expect grants(tab) == [
    "Priya line 6 1,000,000 $0.50 $500,000 $500,000.00",
    "Lee line 7 1,000,000 $2.00 $2,000,000 $0.00 not exercised",
  ]
}

test "the grants fit a phone, even with a long name and the largest cost" {
  tab = open_with([
    three_grants,
    "Pool gets 900b options",
    "Bartholomew Montgomery-Featherstonehaugh gets 900b options at $1000b",
    "Sell for $19.4m",
  ])
  tab.resize(390, 800)
  expect grants(tab)[2].ends_with("$900,000,000,000,000,000,000,000 $0.00 not exercised")
  table = tab.bounding_box(css(".grants table"))
  expect table.x + table.width <= 390.0 and not tab.overflows_horizontally(css(".grants table"))
  expect not tab.overflows_horizontally(css("html"))
}

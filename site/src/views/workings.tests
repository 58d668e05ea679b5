import test_tabs { BrowserTab, css, open_tab }
import ../helpers { open_with, write }
import ../story/story_helpers { maya_and_north }

with test_tabs

test "the sum that's shown leads to the price" {
  tab = open_tab("/")
  expect tab.texts(css(".headline dd")) == ["$0.891812", "$10m", "$2.5m", "$12.5m"]
  expect tab.texts(css(".sum dd"))
    == ["$10,000,000", "− $804,094", "− $1,169,591", "$8,026,315", "÷ 9,000,000", "$0.891812"]
}

test "the cap applies in a dear round and the discount in a cheap one" {
  tab = open_with([
    "Maya has 9m shares",
    "Ana invests $500k at $5m cap or 20% discount",
    "Seed at $10m pre",
    "  Fund invests $2m",
    "Raj invests $800k at $26m cap or 20% discount",
    "Series A at $13m pre",
    "  Fund invests $2m",
  ])
  expect tab.texts(css(".choice p, .choice div"))
    == ["Raj turns $800k into 1,000,000 shares", "$26m cap $2.00", "20% discount applies $0.80"]
  tab.click("Show Seed")
  expect tab.texts(css(".choice p, .choice div"))
    == ["Ana turns $500k into 1,000,000 shares", "$5m cap applies $0.50", "20% discount $0.80"]
}

fn decisions(tab: BrowserTab) -> List<Text> { tab.texts(css(".decisions article")) }

test "a sale shows what an investment could take, and gives a tie to its preference" {
  tab = open_with([""])
  for (price, took, preference, by_shares) in [
    ("$1.5m", "its preference", "$2,000,000.00", "$300,000.00"),
    ("$6m", "its preference", "$2,000,000.00", "$1,200,000.00"),
    ("$10m", "its preference", "$2,000,000.00", "$2,000,000.00"),
    ("$50m", "its shares", "$2,000,000.00", "$10,000,000.00"),
  ] {
    write(tab, [maya_and_north, "Sell for {price}"])
    expect decisions(tab)
      == ["North’s $2m takes {took} line 3 Preference {preference} 2,000,000 shares {by_shares}"]
    expect tab.texts(css(".decisions .taken dt"))
      == [if took == "its shares" { "2,000,000 shares" } else { "Preference" }]
  }
}

test "each line of a sale has its own choice, and a participating one takes both" {
  tab = open_with([
    maya_and_north,
    "Series A at $40m pre-money",
    "  North invests $10m",
    "  2x senior participating preference",
    "Raj invests $200k at 30% discount",
    "Sell for $45,285,714.29",
  ])
  expect decisions(tab) == [
    "North’s $2m takes its shares line 3 Preference $2,000,000.00 2,000,000 shares $4,000,000.00",
    "North’s $10m takes both line 5 Preference $20,000,000.00 2,500,000 shares $5,000,000.00",
    "Raj’s $200k takes its preference line 7 Preference $285,714.28 0 shares $0.00",
  ]
  expect tab.count(css(".decisions .taken")) == 4
}

test "a sale with no investments has no choices to show" {
  tab = open_with(["Maya has 1 share", "Sell for £100"])
  expect tab.is_visible("Sale price") and not tab.is_visible("Preference or shares")
  write(tab, ["Maya has 1 share", "Ana invests £5 early", "Sell for £100"])
  expect tab.is_visible("Preference or shares")
}

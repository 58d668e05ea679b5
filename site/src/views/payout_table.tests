import test_tabs { css }
import ../helpers { open_with, payouts, scene_title }
import ../story/examples { Example }
import ../story/story_helpers { maya_and_north }

with test_tabs

test "a sale shows its figures, and each payout beside its stake" {
  tab = open_with([maya_and_north, "Sell for $1.5m", "Sell for $6m"])
  expect scene_title(tab) == "Sale for $6m"
  expect tab.texts(css(".headline div"))
    == ["Sale price $6,000,000.00", "One share gets $0.50", "Total preferences $2,000,000.00"]
  expect payouts(tab) == ["Maya $4,000,000.00 66.67% 80.00%", "North $2,000,000.00 33.33% 20.00%"]

  tab.click("Show Sale for $1.5m")
  expect tab.texts(css(".headline dd")) == ["$1,500,000.00", "$0.00", "$2,000,000.00"]
  expect payouts(tab) == ["North $1,500,000.00 100.00% 20.00%", "Maya $0.00 0.00% 80.00%"]
}

test "waiting investors and the pool have rows, and the preferences count a discount" {
  tab = open_with([
    "Maya has 9m shares",
    "Option pool has 1m shares",
    "Ana invests $500k at $5m cap or 20% discount",
    "Raj invests $200k at 20% discount",
    "Sell for $20.25m",
  ])
  expect tab.texts(css(".headline dd")) == ["$20,250,000.00", "$2.00", "$875,000.00"]
  expect payouts(tab) == [
    "Maya $18,000,000.00 88.89% 90.00%",
    "Ana $2,000,000.00 9.88% waiting",
    "Raj $250,000.00 1.23% waiting",
    "Option pool $0.00 0.00% 10.00%",
  ]
  expect tab.count(css(".payouts .holder-waiting")) == 2
  expect tab.count(css(".waiting")) == 0
  tab.click("Show Raj invests")
  expect tab.count(css(".waiting")) == 1
}

test "an ESOP has the pool's row, with nothing in it" {
  tab = open_with(["Maya has 8m shares", "ESOP has 2m shares", "Sell for $10m"])
  expect payouts(tab) == ["Maya $10,000,000.00 100.00% 80.00%", "Option pool $0.00 0.00% 20.00%"]
}

test "the opening story's sale has one row for each holder, and fits a phone" {
  tab = open_with([Example.lumen.text, "Sell for $40m"])
  expect tab.texts(css(".headline dd")) == ["$40,000,000.00", "$0.816407", "$32,200,000.00"]
  expect payouts(tab)[2..4]
    == ["Northwind $4,100,000.00 10.25% 16.02%", "Maya $4,082,035.27 10.21% 22.51%"]
  expect payouts(tab).size == 9

  tab.resize(390, 800)
  table = tab.bounding_box(css(".payouts table"))
  expect table.x + table.width <= 390.0 and not tab.overflows_horizontally(css("html"))
}

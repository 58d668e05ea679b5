import test_tabs { css }
import ../helpers { holdings, open_with, payouts }

with test_tabs

test "either table sorts the pool by its name, among the people" {
  tab = open_with(["Zoë has 3 shares", "Pool has 2 shares", "Ana has 5 shares", "Sell for $8"])
  tab.click(css(".payouts th button", text: "Holder"))
  expect payouts(tab)
    == ["Ana $5.00 62.50% 50.00%", "Option pool $0.00 0.00% 20.00%", "Zoë $3.00 37.50% 30.00%"]

  tab.click("Show Founding")
  tab.click(css(".ownership th button", text: "Holder"))
  expect holdings(tab)
    == ["Ana 5 50.00% +50.00 —", "Option pool 2 20.00% +20.00 —", "Zoë 3 30.00% +30.00 —"]
}

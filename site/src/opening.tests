import test_tabs { css, open_tab }
import ./helpers { choose, holdings, open_with, payouts, rewrite }

with test_tabs

test "the page asks before it replaces what someone typed" {
  tab = open_with(["Kim has 7 shares"])
  choose(tab, "Blank page")
  tab.press("escape")
  expect tab.value("Notepad") == "Kim has 7 shares"
  choose(tab, "Blank page")
  tab.click("Replace")
  tab.reload()
  expect tab.value("Notepad") == ""
}

test "the example of a cap does what its comment says" {
  tab = open_tab("/")
  choose(tab, Example.cap_or_discount.title)
  expect tab.texts(css(".taken dt")) == ["20% discount applies"]
  rewrite(tab, "at $6m", "at $12m")
  expect tab.texts(css(".taken dt")) == ["$5m cap applies"]
}

test "the example of a pool does what its comment says" {
  tab = open_tab("/")
  choose(tab, Example.pool_shuffle.title)
  expect holdings(tab).has("Northwind 2,000,000 20.00% +20.00 $2m")
  rewrite(tab, "  Pool", "Pool")
  expect holdings(tab).has("Northwind 1,500,000 16.00% −4.00 $2m")
}

test "the example of a sale does what its comment says" {
  tab = open_tab("/")
  choose(tab, Example.sale.title)
  tab.click("Show Sale for $40m")
  expect payouts(tab).has("Maya $16,000,000.00 40.00% 64.00%")
  rewrite(tab, "x participating", "x")
  tab.click("Show Sale for $40m")
  expect payouts(tab).has("Maya $20,000,000.00 50.00% 64.00%")
}

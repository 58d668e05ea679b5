import test_tabs { BrowserTab, css, open_tab }
import ./helpers { choose, holdings, open_with, payouts, write }

with test_tabs

fn rewrite(tab: BrowserTab, from: Str, to: Str) {
  write(tab, [tab.value("Notepad").replace(from, to)])
}

test "the notepad outlasts a reload, even when it's empty" {
  text = each("Kim has 7 shares", "")
  tab = open_with([text])
  tab.reload()
  expect tab.value("Notepad") == text
}

test "two tabs take turns without losing each other's lines" {
  (first, second) = (open_tab("/"), open_tab("/"))
  write(first, ["Kim has 1 share"])
  rewrite(second, "share", "share\nLee has 3 shares")
  expect holdings(first) == ["Lee 3 75.00% +75.00 —", "Kim 1 25.00% +25.00 —"]
}

test "the page asks before it replaces what someone typed" {
  tab = open_with(["Kim has 7 shares"])
  choose(tab, "Blank page")
  tab.press("escape")
  expect tab.value("Notepad") == "Kim has 7 shares"
  choose(tab, "Blank page")
  tab.click("Replace")
  tab.reload()
  expect tab.value("Notepad") == ""
}

test "the example of a cap does what its comment says" {
  tab = open_tab("/")
  choose(tab, Example.cap_or_discount.title)
  expect tab.texts(css(".taken dt")) == ["20% discount applies"]
  rewrite(tab, "at $6m", "at $12m")
  expect tab.texts(css(".taken dt")) == ["$5m cap applies"]
}

test "the example of a pool does what its comment says" {
  tab = open_tab("/")
  choose(tab, Example.pool_shuffle.title)
  expect holdings(tab).has("Northwind 2,000,000 20.00% +20.00 $2m")
  rewrite(tab, "  Pool", "Pool")
  expect holdings(tab).has("Northwind 1,500,000 16.00% −4.00 $2m")
}

test "the example of a sale does what its comment says" {
  tab = open_tab("/")
  choose(tab, Example.sale.title)
  tab.click("Show Sale for $40m")
  expect payouts(tab).has("Maya $16,000,000.00 40.00% 64.00%")
  rewrite(tab, "x participating", "x")
  tab.click("Show Sale for $40m")
  expect payouts(tab).has("Maya $20,000,000.00 50.00% 64.00%")
}

test "an indent made by Tab, and a sample that's added, are saved as typing is" {
  tab = open_with(["Kim has 7 shares"])
  tab.press("home")
  tab.press("tab")
  tab.reload()
  expect tab.value("Notepad") == "  Kim has 7 shares"
  tab.click("Add pool top-up")
  tab.reload()
  expect tab.value("Notepad") == "  Kim has 7 shares\nPool to 15%"
}

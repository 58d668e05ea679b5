import test_tabs
import ../helpers { open_with }
import ./examples { Example }
import ./story { tell }

const maya_and_pool = "Maya has 3 shares\nPool has 1 share"

test "a sale's rows have its title in the story's currency, and every row has eight fields" {
  text = to_csv(tell("{maya_and_pool}\nSell for £1,234,567.89"))
  expect csv.rows(text, ',').map(row => row.size) == [8, 8, 8, 8, 8]
  expect text.lines()[3..] == [
    `3,Sale for £1.23m,Maya,3,75.00%,,"£1,234,567.89",100.00%`,
    `3,Sale for £1.23m,Option pool,1,25.00%,,£0.00,0.00%`,
  ]
}

test "a sale that's left out adds no columns" {
  rows = csv.rows(to_csv(tell("{maya_and_pool}\nSell for £0")), ',')
  expect rows.map(row => row.size) == [6, 6, 6, 6]
  expect rows[3].join("|") == "3|Left out. Write an amount such as £5,000, £250k or £1.5m.||||"
}

test "the download has each moment's table, and names what it leaves out" with test_tabs {
  tab = open_with([
    "Maya has 800 shares",
    "Seed at $8k pre",
    "  =Fund invests $2k",
    "Kim gets 1 option",
  ])
  tab.click("Share")
  tab.click("Download the tables (CSV)")
  rows = csv.rows(tab.downloads()[0].text(), ',')
  expect rows[1..].map(row => row.join(",")) == [
    "1,Founding,Maya,800,100.00%,",
    "2,Seed,Maya,800,80.00%,$10.00",
    "2,Seed,'=Fund,200,20.00%,$10.00",
    "4,Left out. The pool has 0 left. Top it up first.,,,,",
  ]
}

test "the download has each sale's payouts, in two more columns" with test_tabs {
  tab = open_with([
    Example.lumen.text,
    "Sell for $40m",
    "Kim invests $1m early",
    "Sell for $1m",
    "?",
  ])
  tab.click("Share")
  tab.click("Download the tables (CSV)")
  rows = csv.rows(tab.downloads()[0].text(), ',')
  expect rows.all(row => row.size == 8)
  expect rows[0][6..] == ["Payout", "Of price"]
  expect rows[1].join("|") == "4|Founding|Maya|5000000|55.56%|||"

  sale = rows.filter(row => row[1] == "Sale for $40m")
  expect sale[0].join("|") == "26|Sale for $40m|Maya|5000000|22.51%|$6.303559|$4,082,035.27|10.21%"
  expect sale.map(row => "{row[2]} {row[6]}") == [
    "Maya $4,082,035.27", "Tom $2,857,424.69", "Ana $841,834.87", "Raj $228,860.94",
    "Northwind $4,100,000.00", "Priya $489,844.23", "Harbor $6,400,000.00",
    "Summit $21,000,000.00", "Option pool $0.00",
  ]
  expect rows.filter(row => row[2] == "Kim").map(row => row.join("|"))
    == ["28|Sale for $1m|Kim|0|0.00%|$6.303559|$30,120.48|3.01%"]
}

test "the download's payouts are after exercise costs" with test_tabs {
  text = Example.lumen.text.replace("600,000 options", "600,000 options at $0.25")
  tab = open_with([text, "Sell for $40m"])
  tab.click("Share")
  tab.click("Download the tables (CSV)")
  sale = csv.rows(tab.downloads()[0].text(), ',').filter(row => row[1] == "Sale for $40m")
  expect sale.map(row => "{row[2]} {row[6]}") == [
    "Maya $4,154,071.19", "Tom $2,907,849.83", "Ana $856,690.78", "Raj $232,899.66",
    "Northwind $4,100,000.00", "Priya $348,488.54", "Harbor $6,400,000.00",
    "Summit $21,000,000.00", "Option pool $0.00",
  ]
}

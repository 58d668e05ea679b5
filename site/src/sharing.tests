import csv
import test_tabs { open_tab }
import ./helpers { open_with, write }
import ./story/examples { Example }

with test_tabs

const zoe = "Zoë has 5 shares # 100% & more?\n  "

fn link_to(text: Str) -> Text {
  tab = open_with([text])
  tab.click("Share")
  tab.click("Copy a link")
  link = tab.copied() else panic("nothing was copied")
  "/#{link.cut('#').1 else ""}"
}

test "a link opens the same story elsewhere, and later edits outlast a reload" {
  set_time_limit(120s)
  friend = open_tab(link_to(zoe), browser: "friend")
  expect friend.value("Notepad") == zoe
  write(friend, ["Kim has 7 shares"])
  friend.reload()
  expect friend.value("Notepad") == "Kim has 7 shares"
  expect not friend.is_visible("Replace your story?")
}

test "a link asks before it replaces someone's own story" {
  set_time_limit(120s)
  link = link_to(zoe)
  write(open_tab("/", browser: "friend"), ["Kim has 7 shares"])
  friend = open_tab(link, browser: "friend")
  expect friend.is_visible("Replace your story?")
  (answer, kept) = each(("Cancel", "Kim has 7 shares"), ("Replace", zoe))
  friend.click(answer)
  expect friend.value("Notepad") == kept
}

test "a damaged link says so" {
  expect open_tab("/#story=_-_").is_visible("That link is damaged, so its story can’t be opened.")
}

test "a link that has lost its end says so, and doesn't open a smaller round" {
  set_time_limit(120s)
  link = link_to("Maya has 8m shares\nSeed at $8m pre\n  Fund invests $200k")
  friend = open_tab(link[..link.size - 2], browser: "friend")
  expect friend.is_visible("That link is damaged, so its story can’t be opened.")
}

test "a whole link gives its story, and no shorter part of it gives any" (story: Text) {
  text = "{zoe}{story}".replace("\r", "")
  encoded = encode(text)
  expect decode(encoded) == text
  for size in 0..encoded.size { expect decode(encoded[..size]) is none }
}

test "a link from before there were fences still opens" {
  expect open_tab("/#story=S2ltIGhhcyA3IHNoYXJlcw").value("Notepad") == "Kim has 7 shares"
}

test "the download has each moment's table, and names what it leaves out" {
  tab = open_with([
    "Maya has 800 shares",
    "Seed at $8k pre",
    "  =Fund invests $2k",
    "Kim gets 1 option",
  ])
  tab.click("Share")
  tab.click("Download the tables (CSV)")
  rows = csv.rows(tab.downloads()[0].text(), ',')
  expect rows[1..].map(row => row.join(",")) == [
    "1,Founding,Maya,800,100.00%,",
    "2,Seed,Maya,800,80.00%,$10.00",
    "2,Seed,'=Fund,200,20.00%,$10.00",
    "4,Left out. The pool has 0 left. Top it up first.,,,,",
  ]
}

test "the download has each sale's payouts, in two more columns" {
  tab = open_with([
    Example.lumen.text,
    "Sell for $40m",
    "Kim invests $1m early",
    "Sell for $1m",
    "?",
  ])
  tab.click("Share")
  tab.click("Download the tables (CSV)")
  rows = csv.rows(tab.downloads()[0].text(), ',')
  expect rows.all(row => row.size == 8)
  expect rows[0][6..] == ["Payout", "Of price"]
  expect rows[1].join("|") == "4|Founding|Maya|5000000|55.56%|||"

  sale = rows.filter(row => row[1] == "Sale for $40m")
  expect sale[0].join("|") == "26|Sale for $40m|Maya|5000000|22.51%|$6.303559|$4,082,035.27|10.21%"
  expect sale.map(row => "{row[2]} {row[6]}") == [
    "Maya $4,082,035.27", "Tom $2,857,424.69", "Ana $841,834.87", "Raj $228,860.94",
    "Northwind $4,100,000.00", "Priya $489,844.23", "Harbor $6,400,000.00",
    "Summit $21,000,000.00", "Option pool $0.00",
  ]
  expect rows.filter(row => row[2] == "Kim").map(row => row.join("|"))
    == ["28|Sale for $1m|Kim|0|0.00%|$6.303559|$30,120.48|3.01%"]
}

test "the download's payouts are after exercise costs" {
  text = Example.lumen.text.replace("600,000 options", "600,000 options at $0.25")
  tab = open_with([text, "Sell for $40m"])
  tab.click("Share")
  tab.click("Download the tables (CSV)")
  sale = csv.rows(tab.downloads()[0].text(), ',').filter(row => row[1] == "Sale for $40m")
  expect sale.map(row => "{row[2]} {row[6]}") == [
    "Maya $4,154,071.19", "Tom $2,907,849.83", "Ana $856,690.78", "Raj $232,899.66",
    "Northwind $4,100,000.00", "Priya $348,488.54", "Harbor $6,400,000.00",
    "Summit $21,000,000.00", "Option pool $0.00",
  ]
}

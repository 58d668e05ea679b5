import test_tabs { css, open_tab }
import ./helpers { holdings, open_with, payouts, scene_title }

with test_tabs

test "the page opens on the example's seed round" {
  tab = open_tab("/")
  expect scene_title(tab) == "Seed"
  expect holdings(tab) == [
    "Maya 5,000,000 35.67% −19.89 $4.46m",
    "Tom 3,500,000 24.97% −13.92 $3.12m",
    "Northwind 2,803,281 20.00% +20.00 $2.5m",
    "Option pool 1,401,640 10.00% +4.44 $1.25m",
    "Ana 1,031,146 7.36% +7.36 $919.59k",
    "Raj 280,327 2.00% +2.00 $250k",
  ]
  expect tab.texts(css(".total strong")) == ["14,016,394 shares in all"]
}

test "the story in README.md gives the figures that are quoted there" {
  tab = open_with([
    "Maya has 5,000,000 shares",
    "Tom has 3,500,000 shares\n",
    "Ana invests $500k at $5m cap or 20% discount\n",
    "Seed at $10m pre-money",
    "  Northwind invests $2.5m",
    "  Pool to 10%\n",
    "Priya gets 600,000 options at $0.25\n",
    "Sell for $40m",
  ])
  expect tab.count(css(".problems li")) == 0
  expect tab.texts(css(".headline dd"))[1] == "$3.150784"
  expect payouts(tab) == [
    "Maya $15,753,922.71 39.38% 37.06%",
    "Tom $11,027,745.89 27.57% 25.94%",
    "Northwind $8,502,121.12 21.26% 20.00%",
    "Ana $2,975,739.56 7.44% 7.00%",
    "Priya $1,740,470.72 4.35% 4.45%",
    "Option pool $0.00 0.00% 5.55%",
  ]

  tab.click("Show Seed")
  expect tab.texts(css(".headline dd"))[0] == "$0.92647"
  expect holdings(tab) == [
    "Maya 5,000,000 37.06% −21.76 $4.63m",
    "Tom 3,500,000 25.94% −15.24 $3.24m",
    "Northwind 2,698,414 20.00% +20.00 $2.5m",
    "Option pool 1,349,207 10.00% +10.00 $1.25m",
    "Ana 944,444 7.00% +7.00 $875k",
  ]
}

test "the cursor chooses the moment, even after letters that take several bytes" {
  tab = open_with(["Zoë 🌱🌱🌱 has 800 shares", "Seed at £8k pre", "  Fund invests £2k"])
  expect holdings(tab) == ["Zoë 🌱🌱🌱 800 80.00% −20.00 £8k", "Fund 200 20.00% +20.00 £2k"]
  tab.press("up")
  tab.press("home")
  expect scene_title(tab) == "Seed"
  tab.press("left")
  expect scene_title(tab) == "Founding"
  expect holdings(tab) == ["Zoë 🌱🌱🌱 800 100.00% +100.00 —"]
}

test "an empty notepad says how to begin" {
  tab = open_tab("/")
  tab.type("Notepad", "")
  expect tab.is_visible("Every company starts with shares")
  tab.type("Notepad", "Maya has 4,000,000 shares")
  expect holdings(tab) == ["Maya 4,000,000 100.00% +100.00 —"]
}

test "the help opens and closes" {
  tab = open_tab("/")
  tab.click("Help")
  expect tab.is_visible("Rounding")
  expect tab.has_text(css("dialog"), "a sale leaves out debts, fees and tax")
  expect tab.is_visible("Exercise prices")
  expect tab.has_text(css("dialog"), "To see the company without a round, put # before it.")
  expect tab.has_text(css("dialog"), "“Equity pool” and “ESOP” all mean the one pool")
  tab.click("Done")
  expect not tab.is_visible("Rounding")
}

test "the page fits a phone, and keeps its moment when the layout changes" {
  tab = open_tab("/")
  tab.click("Show Series B")
  tab.resize(390, 800)
  expect scene_title(tab) == "Series B"
  expect not tab.overflows_horizontally(css("html"))
  table = tab.bounding_box(css(".ownership table"))
  column = tab.bounding_box("Show Series B")
  expect table.x + table.width <= 390.0 and column.x + column.width <= 390.0
}

test "a pane's dragged width doesn't become its height" {
  tab = open_tab("/")
  tab.press_in(css("main [role=separator]"), "right")
  expect (tab.bounding_box(css("main [role=separator]")).x - 536.0).abs() < 6.0
  tab.resize(390, 800)
  top = tab.bounding_box(css("main")).y
  expect (tab.bounding_box(css("main [role=separator]")).y - top - 260.0).abs() < 6.0
}

test "clicking and typing at random breaks nothing" {
  set_time_limit(120s)
  tab = open_tab("/")
  expect tab.run_random_steps(60) succeeds
}

test "an investor has one row, with or without the punctuation in their name" {
  tab = open_with([
    "Maya has 8m shares",
    "Seed at $8m pre-money",
    "  Acme, Inc. invests $2m",
    "Series A at $20m pre-money",
    "  Acme Inc invests $5m",
  ])
  expect scene_title(tab) == "Series A"
  expect holdings(tab)
    == ["Maya 8,000,000 64.00% −16.00 $16m", "Acme, Inc. 4,500,000 36.00% +16.00 $9m"]
}

import test_tabs { css, open_tab }
import ../helpers { holdings, open_with, scene_title }
import ../story/story_helpers { maya_and_north }

with test_tabs

test "each line has its answer in the margin" {
  tab = open_with([
    "Maya has 9m shares",
    "Ana invests $500k at $5m cap",
    "Seed at $8m pre",
    "  Fund invests $2m",
    "  Pool to 10%",
    "Pool to 5%",
    "Priya gets 500k options",
    "Raj invests $1k early",
  ])
  expect tab.texts(css(".margin li")) == [
    "Line 1: 100.00%", "Line 2: by cap", "Line 3: $0.70", "Line 4: 20.00%", "Line 5: +1,428,572",
    "Line 6: has enough", "Line 7: 3.50%", "Line 8: waiting",
  ]
}

test "the margin is level with the lines, down to the last" {
  tab = open_tab("/")
  note = tab.bounding_box(css(".margin li:last-child"))
  tab.point_at(
    "Notepad",
    300.0,
    note.y - tab.bounding_box("Notepad").y + each(2.0, note.height - 2.0),
  )
  tab.pointer_down()
  tab.pointer_up()
  expect scene_title(tab) == "Series B"
  expect tab.bounding_box(css("#cursor-line")).y == note.y
}

test "a refused round issues nothing, and its message leads to the line to mend" {
  tab = open_with([
    "Maya has 600 shares",
    "Seed at $6k post",
    "  Fund invests $3k",
    "  Pool to 50%",
  ])
  expect holdings(tab) == ["Maya 600 100.00% +100.00 —"]
  expect tab.texts(css(".margin .faulty")) == ["Line 2: refused"]
  expect tab.texts(css(".problems li span"))
    == ["These terms promise 100% of the company: 50% to new investors, 50% to the pool."]

  tab.click("Line 2")
  for key in ["backspace", "backspace", "backspace", "r", "e"] { tab.press(key) }
  expect scene_title(tab) == "Seed"
  expect tab.count(css(".problems li")) == 0
}

test "the margin says which term each early investor got" {
  tab = open_with([
    "Maya has 9m shares",
    "Ana invests $1k at $50m cap or 10% discount",
    "Raj invests $1k at $50m cap",
    "Seed at $8m pre",
    "  Fund invests $2m",
  ])
  expect tab.texts(css(".margin li"))[1..3] == ["Line 2: by discount", "Line 3: full price"]
}

test "a holding that's stated twice is counted once, and the second line says what to write" {
  tab = open_with(["Maya has 9m shares", "Maya has 9m shares", "  Tom has 1m shares"])
  expect holdings(tab) == ["Maya 9,000,000 90.00% +90.00 —", "Tom 1,000,000 10.00% +10.00 —"]
  expect tab.texts(css(".margin li")) == ["Line 1: 90.00%", "Line 2: left out", "Line 3: 10.00%"]
  expect tab.texts(css(".problems li span"))
    == ["Maya already holds shares or options. Write “gets” to issue more."]
}

test "the margin beside a sale has the followed holder's payout" {
  tab = open_with([
    maya_and_north,
    "Sell for $1.5m\nSell for $6m\nSell for $10m\nSell for $50m",
    "Tom gets 1m shares",
  ])
  for (name, payouts) in [
    ("Maya", ["$0", "$4m", "$8m", "$40m"]),
    ("North", ["$1.5m", "$2m", "$2m", "$10m"]),
    ("Tom", ["$0", "$0", "$0", "$0"]),
  ] {
    tab.type("Following", name)
    expect tab.texts(css(".margin li"))[3..7]
      == List.filled_by(4, i => "Line {i + 4}: {payouts[i]}")
  }
}

test "a round that's commented out has its lines listed, and isn't listed itself" {
  tab = open_with([
    maya_and_north,
    "# Series A at $40m pre-money",
    "  Harbor invests $10m",
    "  Pool to 10%",
  ])
  expect holdings(tab) == ["Maya 8,000,000 80.00% −20.00 $8m", "North 2,000,000 20.00% +20.00 $2m"]
  expect tab.texts(css(".margin li"))[1..]
    == ["Line 2: $1.00", "Line 3: 20.00%", "Line 5: left out", "Line 6: left out"]
  expect tab.texts(css(".problems li"))
    == ["Line 5 This line’s round is commented out.", "Line 6 This line’s round is commented out."]
}

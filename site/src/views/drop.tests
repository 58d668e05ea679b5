import test_tabs { BrowserTab, css, in_row, open_tab }
import ../helpers { open_with, scene_title, small_story, write }

with test_tabs

fn causes(tab: BrowserTab) -> List<Text> { tab.texts(css("#drop li")) }

test "clicking a drop divides it among its causes, and clicking again closes it" {
  tab = open_with(small_story)
  tab.click("Show Founding")
  tab.click("Maya’s drop at Seed")
  expect scene_title(tab) == "Seed"
  expect tab.texts(css("#drop h2, #drop p"))
    == ["Where Maya’s 30.00 points went", "The stake fell from 75.00% to 45.00%."]
  expect causes(tab) == [
    "Fund’s new money line 5 −15.00",
    "Ana’s early investment line 3 −7.50",
    "Topping up the pool line 6 −7.50",
  ]
  bars = tab.bounding_boxes(css("#drop .bar"))
  expect (bars[0].width - 2.0 * bars[1].width).abs() < 1.0

  tab.click("Maya’s drop at Seed")
  expect causes(tab).is_empty()
}

test "only drops have markers, and a round says what became of the stake's worth" {
  tab = open_tab("/")
  expect tab.texts(css(".marker")) == ["−19.89", "−9.18", "−3.98"]
  tab.click("Maya’s drop at Series A")
  expect tab.has_text(css("#drop"), "Its worth went from $4.46m to $10.59m.")
}

test "a drop in the table opens too, and investing again wins some of it back" {
  tab = open_tab("/")
  tab.click("Show Series A")
  tab.click(css(".ownership button", text: "−1.15"))
  expect tab.value("Following") == "Northwind"
  expect causes(tab) == [
    "Harbor’s new money line 19 −3.20",
    "Topping up the pool line 21 −1.15",
    "Northwind’s new money line 20 +3.20",
  ]
}

test "a cause leads back to its line" {
  tab = open_with(small_story)
  tab.click("Maya’s drop at Seed")
  tab.click("line 3")
  expect scene_title(tab) == "Ana invests" and tab.is_focused("Notepad")
}

test "an open drop keeps up with the notepad" {
  tab = open_with(small_story)
  tab.click("Maya’s drop at Seed")
  write(tab, ["Kim has 3 shares", "Pool to 25%", "Lee gets 4 shares"])
  expect causes(tab) == ["New shares for Lee line 3 −37.50"]
  tab.click("Close")
  expect causes(tab).is_empty()
}

import test_tabs { css, open_tab }
import ../helpers { holdings, open_with, scene_title, small_story }
import ../story/story_helpers { maya_and_north }

with test_tabs

test "the samples build a story from a blank page, with nothing left out" {
  tab = open_with([""])
  for phrase in Phrase.all { tab.click("Add {phrase.label.lower_ascii()}") }
  expect tab.value("Notepad") == Phrase.all.map(phrase => phrase.sample).join("\n")
  expect tab.count(css(".column")) == 6 and tab.count(css(".problems li")) == 0
}

test "a sample goes after the round that the cursor is in, and can be undone" {
  tab = open_with(small_story)
  tab.click("Show Seed")
  tab.click("Add pool top-up")
  expect tab.value("Notepad") == "{small_story.join("\n")}\nPool to 15%"
  expect scene_title(tab) == "Pool to 15%"
  tab.press("ctrl+z")
  expect tab.value("Notepad") == small_story.join("\n")
}

test "a sample goes after all the founders" {
  tab = open_with(small_story)
  tab.click("Show Founding")
  tab.click("Add pool top-up")
  expect tab.texts(css(".caption"))[..3] == ["Founding", "Pool to 15%", "Ana invests"]
}

test "a sample is in the story's currency" {
  tab = open_with(["Maya has 1m shares", "Ana invests €5k early"])
  tab.click("Add early money")
  expect tab.has_text(css(".waiting"), "€100k from Kim")
}

test "the shares sample can be added twice" {
  tab = open_with([""])
  tab.click("Add shares")
  tab.click("Add shares")
  expect holdings(tab) == ["Sam 2,000,000 100.00% +100.00 —"]
  expect tab.count(css(".problems li")) == 0
}

test "the preference sample joins the round that the cursor is in" {
  tab = open_with(small_story)
  tab.click("Show Seed")
  tab.click("Add preference")
  expect tab.texts(css(".headline dd")).last() == "1.5x"
}

test "the preference sample joins the cursor's round, and not a commented-out one below it" {
  tab = open_with([small_story.join("\n"), "# Series A at $40k pre", "  Harbor invests $10k"])
  tab.click("Show Seed")
  tab.click("Add preference")
  expect tab.texts(css(".headline dd")).last() == "1.5x"
  expect tab.texts(css(".problems li button")) == ["Line 9"]
}

test "a sample goes past a commented-out round that's indented under the cursor's" {
  tab = open_with([maya_and_north, "  # Series A at $40m pre-money", "    Harbor invests $10m"])
  tab.click("Show Seed")
  tab.click("Add preference")
  expect tab.value("Notepad").lines()[5..] == ["  1.5x preference"]
  expect tab.texts(css(".headline dd")).last() == "1.5x"
  expect tab.texts(css(".problems li button")) == ["Line 5"]
}

test "a sample goes above a commented-out round that has no indent" {
  tab = open_with([maya_and_north, "# Series A at $40m pre-money", "  Harbor invests $10m"])
  tab.click("Show Seed")
  tab.click("Add sale")
  expect tab.value("Notepad").lines()[3] == "Sell for $40m"
  expect tab.texts(css(".problems li button")) == ["Line 6"]
}

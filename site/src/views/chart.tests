import test_tabs { css }
import ../helpers { open_with, scene_title, small_story, write }

with test_tabs

test "the bands are as thick as the stakes, and fill the chart" {
  tab = open_with(small_story)
  expect tab.texts(css(".slice.hers")) == ["75.00%", "75.00%", "45.00%"]
  expect tab.texts(css("[aria-pressed=true] .slice"))
    == ["45.00%", "15.00%", "10.00%", "20.00%", "10.00%"]
  expect tab.texts(css(".names span")) == ["Maya", "Tom", "Ana", "Fund", "Option pool"]

  // Tom lies from 75% to 100% of the way up, and then from 45% to 60%.
  expect tab.attribute(css("path.holder-1"), "d")
    == "M0 0 H176 C200 0 200 4000 224 4000 H300 L300 5500 H224 C200 5500 200 2500 176 2500 H0 Z"
  expect tab.attribute(css("path.holder-pool"), "d")
    == "M0 0 H300 L300 1000 H224 C200 1000 200 0 176 0 H0 Z"
}

test "clicking a column moves the notepad's cursor to its line" {
  tab = open_with(small_story)
  tab.click("Show Ana invests")
  expect scene_title(tab) == "Ana invests"
  tab.press_in("Notepad", ".")
  expect tab.value("Notepad").lines()[2] == "Ana invests $800 at 20% discount."
}

test "the chart follows whoever is chosen, until they leave the story" {
  tab = open_with(small_story)
  tab.type("Following", "Tom")
  expect tab.texts(css(".slice.hers")) == ["25.00%", "25.00%", "15.00%"]
  write(tab, ["Kim has 1 share", "Lee has 3 shares"])
  expect tab.value("Following") == "Kim"
  expect tab.texts(css(".slice.hers")) == ["25.00%"]
}

import test_tabs { css }
import ../helpers { open_with, scene_title, small_story, write }

with test_tabs

test "the bands are as thick as the stakes, and fill the chart" {
  tab = open_with(small_story)
  expect tab.texts(css(".slice.hers")) == ["75.00%", "75.00%", "45.00%"]
  expect tab.texts(css("[aria-pressed=true] .slice"))
    == ["45.00%", "15.00%", "10.00%", "20.00%", "10.00%"]
  expect tab.texts(css(".names span")) == ["Maya", "Tom", "Ana", "Fund", "Option pool"]

  // Tom lies from 75% to 100% of the way up, and then from 45% to 60%.
  expect tab.attribute(css("path.holder-1"), "d")
    == "M0 0 H176 C200 0 200 4000 224 4000 H300 L300 5500 H224 C200 5500 200 2500 176 2500 H0 Z"
  expect tab.attribute(css("path.holder-pool"), "d")
    == "M0 0 H300 L300 1000 H224 C200 1000 200 0 176 0 H0 Z"
}

test "clicking a column moves the notepad's cursor to its line" {
  tab = open_with(small_story)
  tab.click("Show Ana invests")
  expect scene_title(tab) == "Ana invests"
  tab.press_in("Notepad", ".")
  expect tab.value("Notepad").lines()[2] == "Ana invests $800 at 20% discount."
}

test "the chart follows whoever is chosen, until they leave the story" {
  tab = open_with(small_story)
  tab.type("Following", "Tom")
  expect tab.texts(css(".slice.hers")) == ["25.00%", "25.00%", "15.00%"]
  write(tab, ["Kim has 1 share", "Lee has 3 shares"])
  expect tab.value("Following") == "Kim"
  expect tab.texts(css(".slice.hers")) == ["25.00%"]
}

test "her line, the labels and the marker stand where the stakes are" {
  tab = open_with(small_story)
  expect tab.texts(css(".caption small")) == ["$10k post"]
  expect tab.attribute(css("path.followed"), "d") == "M0 2500 H176 C200 2500 200 5500 224 5500 H300"

  // The marker is halfway down her drop from 75% to 45%, and each label is halfway up its band.
  plot = tab.bounding_box(css("#chart svg"))
  boxes = tab.bounding_boxes(css(".marker, [aria-pressed=true] .slice"))
  for i, percent in [60.0, 22.5, 52.5, 65.0, 80.0, 95.0] {
    middle = boxes[i].y + boxes[i].height / 2.0
    expect (middle - plot.y - plot.height * (1.0 - percent / 100.0)).abs() < 1.0
  }
}

fn with_staff(count: Int, holding: Str) -> Text {
  staff = List.filled_by(count, i => "Hire {i} gets 4,000 {holding}")
  "Maya has 8m shares\nPool has 2m shares\nPool to 1%\n{staff.join("\n")}"
}

test "a band that's too thin to point at has no slices" {
  tab = open_with([with_staff(20, "options")])
  expect tab.count(css("[aria-pressed=true] .slice")) == 2
  expect tab.count(css("path.band")) == 22
  tab.type("Following", "Hire 3")
  expect tab.texts(css("[aria-pressed=true] .slice.hers")) == ["0.04%"]
}

test "each further hire adds no more to the page than the one before" {
  holding = each("options", "shares")
  tab = open_with([""])
  var sizes = List<Int>()

  // The table has two pages at each of these counts, so its footer stays the same.
  for count in [26, 36, 46] {
    write(tab, [with_staff(count, holding)])
    sizes.push(tab.count(css("main *")))
  }

  expect 0 < sizes[2] - sizes[1] <= sizes[1] - sizes[0]
}

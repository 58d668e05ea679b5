import test_tabs { open_tab }
import ./helpers { open_with, write }

with test_tabs

const zoe = "Zoë has 5 shares # 100% & more?\n  "

fn link_to(text: Str) -> Text {
  tab = open_with([text])
  tab.click("Share")
  tab.click("Copy a link")
  link = tab.copied() else panic("nothing was copied")
  "/#{link.cut('#').1 else ""}"
}

test "a link opens the same story elsewhere, and later edits outlast a reload" {
  set_time_limit(120s)
  friend = open_tab(link_to(zoe), browser: "friend")
  expect friend.value("Notepad") == zoe
  write(friend, ["Kim has 7 shares"])
  friend.reload()
  expect friend.value("Notepad") == "Kim has 7 shares"
  expect not friend.is_visible("Replace your story?")
}

test "a link asks before it replaces someone's own story" {
  set_time_limit(120s)
  link = link_to(zoe)
  write(open_tab("/", browser: "friend"), ["Kim has 7 shares"])
  friend = open_tab(link, browser: "friend")
  expect friend.is_visible("Replace your story?")
  (answer, kept) = each(("Cancel", "Kim has 7 shares"), ("Replace", zoe))
  friend.click(answer)
  expect friend.value("Notepad") == kept
}

test "a damaged link says so" {
  expect open_tab("/#story=_-_").is_visible("That link is damaged, so its story can’t be opened.")
}

test "a link that has lost its end says so, and doesn't open a smaller round" {
  set_time_limit(120s)
  link = link_to("Maya has 8m shares\nSeed at $8m pre\n  Fund invests $200k")
  friend = open_tab(link[..link.size - 2], browser: "friend")
  expect friend.is_visible("That link is damaged, so its story can’t be opened.")
}

test "a whole link gives its story, and no shorter part of it gives any" (story: Text) {
  text = "{zoe}{story}".replace("\r", "")
  encoded = encode(text)
  expect decode(encoded) == text
  for size in 0..encoded.size { expect decode(encoded[..size]) is none }
}

test "a link from before there were fences still opens" {
  expect open_tab("/#story=S2ltIGhhcyA3IHNoYXJlcw").value("Notepad") == "Kim has 7 shares"
}

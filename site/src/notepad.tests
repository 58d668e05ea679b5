import test_tabs { open_tab }
import ./helpers { choose, holdings, open_with, rewrite, write }

with test_tabs

// A test's browser can't be killed, so this looks in the one area that outlasts that.
test "the story is kept where a crash can't take it" {
  tab = open_with(["Kim has 7 shares"])
  expect tab.stored_keys(:unsent).any(key => tab.stored(:unsent, key) == `"Kim has 7 shares"`)
}

test "the notepad outlasts a reload, even when it's empty" {
  story = each("Kim has 7 shares", "")
  tab = open_with([story])
  tab.reload()
  expect tab.value("Notepad") == story
}

test "two tabs take turns without losing each other's lines" {
  (first, second) = (open_tab("/"), open_tab("/"))
  write(first, ["Kim has 1 share"])
  rewrite(second, "share", "share\nLee has 3 shares")
  expect holdings(first) == ["Lee 3 75.00% +75.00 —", "Kim 1 25.00% +25.00 —"]
}

test "an indent made by Tab, and a sample that's added, are saved as typing is" {
  tab = open_with(["Kim has 7 shares"])
  tab.press("home")
  tab.press("tab")
  tab.reload()
  expect tab.value("Notepad") == "  Kim has 7 shares"
  tab.click("Add pool top-up")
  tab.reload()
  expect tab.value("Notepad") == "  Kim has 7 shares\nPool to 15%"
}

test "the browser asks before leaving only while the story couldn't be saved" {
  tab = open_tab("/")
  tab.set_storage_full(true)
  write(tab, ["Kim has 7 shares"])
  stays_full = each(true, false)
  tab.set_storage_full(stays_full)
  tab.press(".")
  tab.reload()
  expect tab.browser_messages().has("Leave site?") == stays_full
}

test "a story that an older build saved is opened, and gives way to later edits" {
  tab = open_tab("/")
  tab.store(:local, "notepad", `"Kim has 7 shares"`)
  tab.reload()
  expect tab.value("Notepad") == "Kim has 7 shares"
  tab.type("Notepad", "")
  tab.reload()
  expect tab.value("Notepad") == ""
}

test "Undo doesn't add the last story's lines to a new one" {
  tab = open_with(["Kim has 7 shares"])
  for key in ["ctrl+a", "backspace"] { tab.press(key) }
  choose(tab, Example.pool_shuffle.title)
  tab.press_in("Notepad", "ctrl+z")
  expect tab.value("Notepad") == Example.pool_shuffle.text
}

test "Undo brings back a deleted story after the window has narrowed" {
  tab = open_with(["Kim has 7 shares"])
  for key in ["ctrl+a", "backspace"] { tab.press(key) }
  tab.resize(800, 800)
  tab.press("ctrl+z")
  expect tab.value("Notepad") == "Kim has 7 shares"
}

type Interruption = help | layout | example | other_tab

test "Undo takes back an edit for just as long as its story is in the notepad" {
  set_time_limit(120s)
  tab = open_tab("/")
  for key in ["ctrl+a", "backspace"] { tab.press_in("Notepad", key) }
  interruption = each(Interruption.all)
  match interruption {
    :help => for button in ["Help", "Done"] { tab.click(button) }
    :layout => for width in [390, 1280] { tab.resize(width, 800) }
    :example => choose(tab, Example.pool_shuffle.title)
    :other_tab => choose(open_tab("/"), Example.pool_shuffle.title)
  }

  if interruption is :layout | :other_tab { expect tab.is_focused("Notepad") }
  tab.press_in("Notepad", "ctrl+z")
  story = if interruption is :example | :other_tab { Example.pool_shuffle } else { Example.lumen }
  expect tab.value("Notepad") == story.text
}

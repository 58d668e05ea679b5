import test_tabs { open_tab }
import ./helpers { open_with, write }

with test_tabs

// A test's browser can't be killed, so this looks in the one area that outlasts that.
test "the story is kept where a crash can't take it" {
  tab = open_with(["Kim has 7 shares"])
  expect tab.stored_keys(:unsent).any(key => tab.stored(:unsent, key) == `"Kim has 7 shares"`)
}

test "the browser asks before leaving only while the story couldn't be saved" {
  tab = open_tab("/")
  tab.set_storage_full(true)
  write(tab, ["Kim has 7 shares"])
  stays_full = each(true, false)
  tab.set_storage_full(stays_full)
  tab.press(".")
  tab.reload()
  expect tab.browser_messages().has("Leave site?") == stays_full
}

test "a story that an older build saved is opened, and gives way to later edits" {
  tab = open_tab("/")
  tab.store(:local, "notepad", `"Kim has 7 shares"`)
  tab.reload()
  expect tab.value("Notepad") == "Kim has 7 shares"
  tab.type("Notepad", "")
  tab.reload()
  expect tab.value("Notepad") == ""
}

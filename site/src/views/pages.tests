import test_tabs { BrowserTab, css }
import ../helpers { grants, holdings, open_with, rows }

with test_tabs

test "a long list of holders goes on to a second page" {
  tab = open_with([List.filled_by(26, i => "Founder {i + 1} has {i + 1} shares").join("\n")])
  expect holdings(tab).size == 25
  tab.click("Next page")
  expect holdings(tab) == ["Founder 1 1 0.28% +0.28 —"]
}

test "a long list of grants goes on to a second page" {
  lines = List.filled_by(26, i => "Lee gets {i + 1} options at $1")
  tab = open_with(["Pool has 351 shares", lines.join("\n"), "Sell for $351"])
  expect grants(tab).size == 25
  tab.click("Next page")
  expect grants(tab) == ["Lee line 27 26 $1.00 $26 $26.00"]
}

// Every row that the buttons under a table lead to, from its first page to its last.
fn reachable(tab: BrowserTab, table: Str) -> List<Text> {
  previous = css("{table} [aria-label='Previous page']")
  next = css("{table} [aria-label='Next page']")
  while tab.is_visible(previous) and not tab.is_disabled(previous) { tab.click(previous) }

  var found = List<Text>()
  loop {
    found.append(rows(tab, table))
    if not tab.is_visible(next) or tab.is_disabled(next) { return found }
    tab.click(next)
  }
}

// Pastes over the story in one edit, so that its tables stay and keep what was chosen in them.
fn paste_over(tab: BrowserTab, lines: [Text]) {
  tab.press_in("Notepad", "ctrl+a")
  tab.paste("Notepad", lines.join("\n"))
}

test "ten rows to a page, chosen on a long table, hide nobody in a shorter one" {
  founders = List.filled_by(20, i => "P{i + 1} has 1,000 shares")
  later = List.filled_by(6, i => "P{i + 21} gets 1,000 shares")
  tab = open_with([founders.join("\n"), "Sell for $1m", later.join("\n"), "Sell for $1m"])

  tab.click("Show Shares for P26")
  tab.type("Rows per page", "10")
  tab.click("Show Founding")
  expect reachable(tab, ".ownership") == List.filled_by(20, i => "P{i + 1} 1,000 5.00% +5.00 —")

  tab.click(css("[aria-label='Show Shares for P26'] + .column"))
  tab.type("Rows per page", "10")
  tab.click(css("[aria-label='Show Founding'] + .column"))
  expect reachable(tab, ".payouts") == List.filled_by(20, i => "P{i + 1} $50,000.00 5.00% 5.00%")

  tab.click("Show Shares for P26")
  tab.type("Rows per page", "10")
  tab.click("Page 2")
  paste_over(tab, founders[..11])
  expect reachable(tab, ".ownership") == List.filled_by(11, i => "P{i + 1} 1,000 9.09% +9.09 —")
}

// A story whose last moment has `count` rows in the table. There are few payouts beside the grants.
fn story_for(table: Str, count: Int) -> List<Text> {
  holders = List.filled_by(count, i => "P{i} has 1 share")
  match table {
    ".ownership" => holders
    ".payouts" => holders + ["Sell for $1m"]
    else =>
      List.filled_by(count, _ => "Pool gets 1 share\nLee gets 1 option at $1") + ["Sell for $1m"]
  }
}

test "whatever was chosen before, a table shows every row, or counts them and leads to them all" {
  set_time_limit(120s)
  table = each(".ownership", ".payouts", ".grants")
  page_size = each(10, 25, 50)
  tab = open_with([story_for(table, 51).join("\n")])
  tab.type("Rows per page", "{page_size}")
  tab.click("Page 2")

  // Each table is left on its last page, which the next may not have.
  for count in [51, 50, 26, 25, 11, 10, 1, 11] {
    paste_over(tab, story_for(table, count))
    shown = rows(tab, table).size
    expect shown == count or tab.has_text(css(table), " of {count}")
    found = reachable(tab, table)
    expect found.size == count and Set.of(found).size == count
  }
}

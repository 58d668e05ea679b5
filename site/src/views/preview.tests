import test_tabs { BrowserTab, css }
import ../helpers { open_with }

with test_tabs

// Every row that the buttons under a table lead to, from its first page to its last.
fn reachable(tab: BrowserTab, table: Str) -> List<Text> {
  previous = css("{table} [aria-label='Previous page']")
  next = css("{table} [aria-label='Next page']")
  while tab.is_visible(previous) and not tab.is_disabled(previous) { tab.click(previous) }

  var rows = List<Text>()
  loop {
    rows.append(tab.texts(css("{table} tbody tr:has(.swatch)")))
    if not tab.is_visible(next) or tab.is_disabled(next) { return rows }
    tab.click(next)
  }
}

// Pastes over the story in one edit, so that its tables stay and keep what was chosen in them.
fn paste_over(tab: BrowserTab, lines: [Text]) {
  tab.press_in("Notepad", "ctrl+a")
  tab.paste("Notepad", lines.join("\n"))
}

test "ten rows to a page, chosen on a long table, hide nobody in a shorter one" {
  founders = List.filled_by(20, i => "P{i + 1} has 1,000 shares")
  later = List.filled_by(6, i => "P{i + 21} gets 1,000 shares")
  tab = open_with([founders.join("\n"), "Sell for $1m", later.join("\n"), "Sell for $1m"])

  tab.click("Show Shares for P26")
  tab.type("Rows per page", "10")
  tab.click("Show Founding")
  expect reachable(tab, ".ownership") == List.filled_by(20, i => "P{i + 1} 1,000 5.00% +5.00 —")

  tab.click(css("[aria-label='Show Shares for P26'] + .column"))
  tab.type("Rows per page", "10")
  tab.click(css("[aria-label='Show Founding'] + .column"))
  expect reachable(tab, ".payouts") == List.filled_by(20, i => "P{i + 1} $50,000.00 5.00% 5.00%")

  tab.click("Show Shares for P26")
  tab.type("Rows per page", "10")
  tab.click("Page 2")
  paste_over(tab, founders[..11])
  expect reachable(tab, ".ownership") == List.filled_by(11, i => "P{i + 1} 1,000 9.09% +9.09 —")
}

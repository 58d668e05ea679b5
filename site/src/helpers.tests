import test_tabs { BrowserTab, css, open_tab }

// Replaces the notepad's text. It pastes, since typing Enter would repeat each indent.
pub fn write(tab: BrowserTab, lines: [Str]) {
  tab.type("Notepad", "")
  tab.paste("Notepad", lines.join("\n"))
}

pub fn rewrite(tab: BrowserTab, from: Str, to: Str) {
  write(tab, [tab.value("Notepad").replace(from, to)])
}

pub fn open_with(lines: [Str]) -> BrowserTab {
  tab = open_tab("/")
  write(tab, lines)
  tab
}

pub fn choose(tab: BrowserTab, title: Str) {
  tab.click("New story")
  tab.click(title)
}

pub fn scene_title(tab: BrowserTab) -> Text { tab.texts(css(".scene h2")).join("") }

// The rows on show in the table that `table` selects.
pub fn rows(tab: BrowserTab, table: Str) -> List<Text> {
  tab.texts(css("{table} tbody tr:has(.swatch)"))
}

pub fn holdings(tab: BrowserTab) -> List<Text> { rows(tab, ".ownership") }

pub fn payouts(tab: BrowserTab) -> List<Text> { rows(tab, ".payouts") }

pub fn grants(tab: BrowserTab) -> List<Text> { rows(tab, ".grants") }

// The price is $1, so there are 10,000 shares after the round, and the stakes are easy to check.
pub const small_story: [Str] = [
  "Maya has 4,500 shares",
  "Tom has 1,500 shares",
  "Ana invests $800 at 20% discount",
  "Seed at $8k pre",
  "  Fund invests $2k",
  "  Pool to 10%",
]

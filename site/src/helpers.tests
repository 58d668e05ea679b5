import test_tabs { BrowserTab, css, open_tab }

// Replaces the notepad's text. It pastes, since typing Enter would repeat each indent.
pub fn write(tab: BrowserTab, lines: [Str]) {
  tab.type("Notepad", "")
  tab.paste("Notepad", lines.join("\n"))
}

pub fn open_with(lines: [Str]) -> BrowserTab {
  tab = open_tab("/")
  write(tab, lines)
  tab
}

pub fn scene_title(tab: BrowserTab) -> Text { tab.texts(css(".scene h2")).join("") }

pub fn holdings(tab: BrowserTab) -> List<Text> {
  tab.texts(css(".ownership tbody tr:has(.swatch)"))
}

// The notepad's text as a person sees it.

// This is how the notepad's field draws a tab.
const tab_width = 4

// A line as it looks, without its comment. Text that's pasted from a document has tabs, spaces of
// other kinds and marks that can't be seen, none of which should make a new name or another indent.
pub fn visible_text(line: Str) -> Text {
  var text = ""
  for letter in line.cut('#').0.chars {
    if letter == '\t' {
      text.add(" ".repeat(tab_width - text.size % tab_width))
    } else if letter.is_space() {
      text.push(' ')
    } else if not is_layout_mark(letter) {
      text.push_char(letter)
    }
  }

  text
}

// These only say where a line may break, or which way it runs. Joiners stay, as names need them.
fn is_layout_mark(letter: Char) -> Bool {
  letter is '\u{ad}' | '\u{200b}' | '\u{2060}' | '\u{feff}'
    or letter is '\u{61c}' | '\u{200e}' | '\u{200f}' | '\u{202a}'..='\u{202e}'
      | '\u{2066}'..='\u{2069}'
}

// `text` is visible text.
pub fn indent_of(text: Str) -> Int { text.size - text.trim_start().size }

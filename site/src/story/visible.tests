import ./script { read_script }
import ./story_helpers { founding, spans }

test "pasted text is read as it looks" {
  pool = each("Option\u{202f}pool", "\u{200b}Option pool")
  expect read_script("{pool} has 5 shares") == read_script("Option pool has 5 shares")
}

test "a tab indents as far as the notepad draws it" {
  expect spans("{founding}  Seed at $8m pre\n    Fund invests $2m\n\tPool to 10%")
    == [(1, 2), (3, 5)]
}

const pasteable = "Maya has 9 shares\nOption pool has 1 share\nSeed at £8 pre\n Maya invests £2"

test "every kind of space reads as a plain one" {
  for code in 0x80..=0xffff {
    if Char.of(code) is some(space) and space.is_space() {
      expect read_script(pasteable.replace(" ", "{space}")) == read_script(pasteable)
    }
  }
}

test "a mark that can't be seen changes nothing, wherever it is" {
  mark = each("\u{ad}", "\u{200b}", "\u{200e}", "\u{202c}", "\u{2060}", "\u{2069}", "\u{feff}")
  var letters = pasteable.chars.list().map(letter => "{letter}")
  letters.insert(each(0..=letters.size), mark)
  expect read_script(letters.join("")) == read_script(pasteable)
}

test "indents that are drawn alike are read alike" {
  above = " ".repeat(each(0..=8))
  (tabbed, width) = each(("\t", 4), ("   \t", 4), ("\t ", 5), ("    \t", 8), ("\t\t", 8))
  expect read_script("{above}Seed at $8m pre\n{tabbed}Pool to 10%")
    == read_script("{above}Seed at $8m pre\n{" ".repeat(width)}Pool to 10%")
}

import ../notepad

// A button that leads to a line of the notepad. `line` counts from 0.
pub view LineLink(line: Int) {
  <button class="link" on.click={notepad.edit_line(line)}>"line {line + 1}"</button>
}

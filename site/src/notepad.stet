// The page's state is the notepad's text and its cursor. Every figure is derived from those.
import browser
import extra/code_view { CodeField, Mark }
import ./story/examples { Example }
import ./story/story { tell }

pub var text: Text = Example.lumen.text
pub var cursor_line = 11

pub live told = tell(@text)
pub live position = @told.position_at(@cursor_line)
pub live people = @told.people()

fn watch_cursor(field: HTMLTextAreaElement) {
  document.on_selectionchange(_ => if field.matches(":focus") { read_cursor(field) })
  field.on_input(_ => read_cursor(field))
  field.on_keyup(_ => read_cursor(field))
  field.on_click(_ => read_cursor(field))
}

fn read_cursor(field: HTMLTextAreaElement) {
  is_backward = field.selection_direction == :backward
  offset = if is_backward { field.selection_start } else { field.selection_end }
  @cursor_line = String.slice(field.value, 0, offset).bytes.count(byte => byte == '\n')
}

pub view Field() {
  live marks = {
    lines = @text.lines()
    @told.problems.map(it => Mark { line: it.line + 1, start: 0, end: lines[it.line].size })
  }

  <CodeField
    id="notepad"
    aria-label="Notepad"
    placeholder="Maya has 4,000,000 shares"
    language="toml"
    value={edit @text}
    marks={@marks}
    on.mount={if element.as<HTMLTextAreaElement>() is some(field) { watch_cursor(field) }}
  />
}

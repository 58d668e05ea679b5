// The page's state is the notepad's text and its cursor. Every figure is derived from those.
import browser
import router
import storage
import extra/code_view { CodeField, Mark }
import ./story/examples { Example }
import ./story/phrases { line_to_follow }
import ./story/story { tell }

// Only `:unsent` outlasts a crash. Until it has a story, one from an older build stands in.
live older = storage.slot<Text>("notepad", Example.lumen.text)

live saved =
  storage.slot<Text>("story", @older.value, area: :unsent, on.outside_change: take_saved_text())

pub var text = @saved.value
pub var cursor_line = opening_line(@text)

// Each text that wasn't typed here gets a new field, or Undo would apply old edits to it.
var edition = 0

// The field's own measures in pixels, by which the margin lines up with it.
pub var row_height = 20.0
pub var top_padding = 8.0

pub live told = tell(@text)
pub live position = @told.position_at(@cursor_line)
pub live people = @told.people()

// A story opens at its first round, where there's most to see.
fn opening_line(story_text: Str) -> Int {
  tell(story_text).scenes.first_where(scene => scene.event is :round(_))?.first_line else 0
}

fn load(new_text: Str) {
  if new_text == @text { return }
  @text = new_text
  @edition += 1
  if document.active_element?.id == "notepad" { Window.focus("notepad") }
}

fn take_saved_text() { load(@saved.value) }

task keep_unsaved_text {
  run while @saved.has_failed

  await router.ask_before_leaving("Your story couldn’t be saved. Leave anyway?")
}

pub fn replace_text(new_text: Str) {
  load(new_text)
  @saved.set(@text)
  go_to(opening_line(new_text))
}

fn text_through(line: Int) -> Text {
  lines = @text.split('\n').list()
  lines[..min(line + 1, lines.size)].join("\n")
}

// Moves the cursor to the end of a line. It leaves the focus alone, so a phone's keyboard stays
// shut.
pub fn go_to(line: Int) {
  @cursor_line = line
  Window.place_caret("notepad", text_through(line))
  Window.scroll_into_view("cursor-line")
}

pub fn edit_line(line: Int) {
  Window.focus("notepad")
  go_to(line)
}

// Adds an event near the cursor. It's entered as if it were typed, so the browser's Undo works.
pub fn insert(event_text: Str) {
  field = document.get_element_by_id("notepad")?.as<HTMLTextAreaElement>() else return
  lines = @text.split('\n').list()
  line = line_to_follow(lines, @cursor_line)
  addition = if lines[line].is_empty() { event_text } else { "\n{event_text}" }
  end = text_through(line).utf16_size()
  field.set_selection_range(end, end)
  field.focus(prevent_scroll: true)
  _ = document.exec_command(:insert_text, addition)
  read_cursor(field)
  Window.scroll_into_view("cursor-line")
}

fn pixels(field: HTMLTextAreaElement, property: Str) -> F64? {
  length = window.get_computed_style(field).get_property_value(property)
  (try length.strip_suffix("px")).to_float()
}

fn attach(field: HTMLTextAreaElement) {
  @row_height = pixels(field, "line-height") else @row_height
  @top_padding = pixels(field, "padding-top") else @top_padding
  go_to(@cursor_line)

  document.on_selectionchange(_ => if field.matches(":focus") { read_cursor(field) })
  field.on_input(_ => read_cursor(field))
  field.on_keyup(_ => read_cursor(field))
  field.on_click(_ => read_cursor(field))
}

fn read_cursor(field: HTMLTextAreaElement) {
  is_backward = field.selection_direction == :backward
  offset = if is_backward { field.selection_start } else { field.selection_end }
  @cursor_line = String.slice(field.value, 0, offset).bytes.count(byte => byte == '\n')
}

pub view Field() {
  live marks = {
    lines = @text.lines()
    @told.problems.map(it => Mark { line: it.line + 1, start: 0, end: lines[it.line].size })
  }

  // The notation isn't TOML, but TOML's colors pick out its names, numbers and comments.
  <CodeField
    key={@edition}
    id="notepad"
    aria-label="Notepad"
    placeholder="Maya has 4,000,000 shares"
    language="toml"
    value={edit @text}
    on.input={@saved.set(@text)}
    marks={@marks}
    on.mount={if element.as<HTMLTextAreaElement>() is some(field) { attach(field) }}
  />
}

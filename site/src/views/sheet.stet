// The notepad, with the shown moment shaded and an answer in the margin of each line.
import ../following
import ../notepad
import ../story/margin { margin_notes }
import ./phrasebook { Phrasebook }

pub view Sheet() {
  live notes = margin_notes(notepad.told, following.name).map((line, note) => (line, note)).sorted()

  <div class="desk">
    <div class="sheet" style.--row="{notepad.row_height}px" style.--top="{notepad.top_padding}px">
      <notepad.Field/>
      <ul class="margin" aria-label="Answers">
        for (line, note) in @notes key line {
          <li style.--line={line} class.faulty={notepad.told.problems.any(it => it.line == line)}>
            <span class="sr-only">"Line {line + 1}: "</span>
            {note}
          </li>
        }
      </ul>
      if notepad.told.scenes.get(notepad.position) is some(scene) {
        <div
          class="shade shown"
          style.--line={scene.first_line}
          style.--lines={scene.last_line - scene.first_line + 1}
        ></div>
      }
      <div class="shade" id="cursor-line" style.--line={notepad.cursor_line}></div>
    </div>
    // The paper under the last line is somewhere to click and go on typing.
    <div
      class="blank"
      role="presentation"
      on.click={notepad.edit_line(notepad.text.bytes.count(byte => byte == '\n'))}
    ></div>
    <Phrasebook/>
  </div>
}

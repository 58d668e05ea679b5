import ../notepad
import ../story/wording { explain }

// This stays in sight over the figures, so that nobody trusts them unaware of what they leave out.
pub view Problems() {
  <div class="problems" role="status">
    if not notepad.told.problems.is_empty() {
      <strong>"Left out of these figures"</strong>
      <ul>
        for problem in notepad.told.problems {
          <li>
            <button class="link" on.click={notepad.edit_line(problem.line)}>
              "Line {problem.line + 1}"
            </button>
            <span>{explain(problem.fault, notepad.told.currency)}</span>
          </li>
        }
      </ul>
    }
  </div>
}

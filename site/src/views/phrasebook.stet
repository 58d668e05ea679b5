import ../notepad
import ../story/phrases { Phrase }

pub view Phrasebook() {
  <section>
    <h2>"Type an event, or add one at the cursor"</h2>
    for phrase in Phrase.all {
      text = phrase.text(notepad.told.currency)
      <button
        class="plain"
        aria-label="Add {phrase.label.lower_ascii()}"
        on.click={notepad.insert(text)}
      >
        <span>"+ {phrase.label}"</span>
        <samp>{text}</samp>
      </button>
    }
  </section>
}

// Puts another story in the notepad.
import widgets/dialog
import ./notepad
import ./story/examples { Example }

pub action open_story(text: Text) {
  queue if running

  if would_lose_work(text) {
    detail = "What you’ve typed will be lost."
    is_sure = await dialog.confirm(
      "Replace your story?",
      detail: detail,
      accept: "Replace",
      is_destructive: true,
    )
    if not is_sure { return }
  }

  notepad.replace_text(text)
}

fn would_lose_work(replacement: Str) -> Bool {
  is_example = Example.all.any(example => example.text == notepad.text)
  not (is_example or notepad.text.is_blank() or notepad.text == replacement)
}

// Whose stake the preview follows.
import ./notepad
import ./rules/cap_table { Holder }

var chosen = ""

// If the chosen person's name is edited away, the story's first person takes her place.
pub live name: Text = if notepad.people.has(@chosen) {
  @chosen
} else {
  notepad.people.first() else ""
}

pub live holder = Holder.person(@name)

pub fn follow(person: Str) { @chosen = person }

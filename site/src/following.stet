// Whose stake the preview follows.
import ./notepad
import ./rules/cap_table { Holder }
import ./story/story { Scene }

var chosen = ""

// If the chosen person's name is edited away, the story's first person takes her place.
pub live name: Text = if notepad.people.has(@chosen) {
  @chosen
} else {
  notepad.people.first() else ""
}

pub live holder = Holder.person(@name)

pub fn follow(person: Str) { @chosen = person }

// While this is on, the preview divides up her drop at whichever moment is shown.
pub var is_dividing = false

pub fn divide_drop(person: Str, scene: Scene) {
  follow(person)
  @is_dividing = true
  notepad.go_to(scene.first_line)
  Window.scroll_into_view("drop")
}

pub fn stop_dividing() { @is_dividing = false }

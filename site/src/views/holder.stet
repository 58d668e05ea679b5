import ../notepad
import ../rules/cap_table { Holder }
import ../story/story { name_of }

// style.css has this many colors for people.
const color_count = 12

// The class that sets a holder's color. `people` is everyone who ever holds shares.
pub fn color_class(people: [Text], holder: Holder) -> HtmlName {
  :person(name) = holder else return "holder-pool"
  position = people.find(name) else return "holder-waiting"
  "holder-{position % color_count}"
}

pub view Swatch(holder: Holder) {
  <span class="swatch {color_class(notepad.people, holder)}"></span>
}

pub view HolderName(holder: Holder) {
  <Swatch holder={holder}/>
  {name_of(holder)}
}

import browser
import icons { Icon }
import widgets/menus { Menu, MenuItem }
import ../notepad
import ../opening
import ../sharing
import ../story/examples { Example }
import ../story/spreadsheet { to_csv }
import ./help { Help }

fn download(text: Str, name: Str) { Files.download(File([text], name)) }

pub view Toolbar() {
  var is_helping = false

  <Menu class="ghost" aria-label="New story">
    view label() {
      <Icon name={icons.file_plus}/><span class="wide-only">"New story"</span>
    }
    <MenuItem on.click={opening.open_story("")}>"Blank page"</MenuItem>
    for example in Example.all {
      <MenuItem on.click={opening.open_story(example.text)}>{example.title}</MenuItem>
    }
  </Menu>
  <Menu class="ghost" aria-label="Share">
    view label() {
      <Icon name={icons.share_2}/><span class="wide-only">"Share"</span>
    }
    <MenuItem on.click={sharing.copy_link()}>"Copy a link"</MenuItem>
    <MenuItem on.click={download(to_csv(notepad.told), "ownership.csv")}>
      "Download the tables (CSV)"
    </MenuItem>
    <MenuItem on.click={download(notepad.text, "story.txt")}>"Download the notepad"</MenuItem>
  </Menu>
  <button class="ghost" aria-label="Help" on.click={@is_helping = true}>
    <Icon name={icons.book_open}/><span class="wide-only">"Help"</span>
  </button>
  if @is_helping { <Help on.close={@is_helping = false}/> }
}

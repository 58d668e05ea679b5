import browser
import icons { Icon }
import widgets/menus { Menu, MenuItem }
import ../notepad
import ../opening
import ../sharing
import ../story/examples { Example }
import ../story/spreadsheet { to_csv }

fn download(text: Str, name: Str) { Files.download(File([text], name)) }

pub view Toolbar() {
  <Menu class="ghost" aria-label="New story">
    view label() {
      <Icon name={icons.file_plus}/><span class="wide-only">"New story"</span>
    }
    <MenuItem on.click={opening.open_story("")}>"Blank page"</MenuItem>
    for example in Example.all {
      <MenuItem on.click={opening.open_story(example.text)}>{example.title}</MenuItem>
    }
  </Menu>
  <Menu class="ghost" aria-label="Share">
    view label() {
      <Icon name={icons.share_2}/><span class="wide-only">"Share"</span>
    }
    <MenuItem on.click={sharing.copy_link()}>"Copy a link"</MenuItem>
    <MenuItem on.click={download(to_csv(notepad.told), "ownership.csv")}>
      "Download the tables (CSV)"
    </MenuItem>
    <MenuItem on.click={download(notepad.text, "story.txt")}>"Download the notepad"</MenuItem>
  </Menu>
}

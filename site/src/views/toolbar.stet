import icons { Icon }
import widgets/menus { Menu, MenuItem }
import ../opening
import ../story/examples { Example }

pub view Toolbar() {
  <Menu class="ghost" aria-label="New story">
    view label() {
      <Icon name={icons.file_plus}/><span class="wide-only">"New story"</span>
    }
    <MenuItem on.click={opening.open_story("")}>"Blank page"</MenuItem>
    for example in Example.all {
      <MenuItem on.click={opening.open_story(example.text)}>{example.title}</MenuItem>
    }
  </Menu>
}

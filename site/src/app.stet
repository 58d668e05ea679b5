import extra/panes { Pane, Panes }
import widgets/dialog { ConfirmDialog }
import widgets/toasts { ToastList }
import widgets/tooltips { Tooltips }
import ./views/preview { Preview }
import ./views/sheet { Sheet }
import ./views/toolbar { Toolbar }

const side_by_side = [
  Pane { label: "Notepad pane", size: 520, least: 320 },
  Pane { label: "Preview pane", least: 380 },
]

const stacked = [
  Pane { label: "Notepad pane", size: 260, least: 100 },
  Pane { label: "Preview pane", least: 100 },
]

const narrow_window = "(max-width: 900px)"

var is_narrow = Window.matches_media(narrow_window)
var dragged_sizes: List<Int> = []

task follow_width {
  loop {
    await Window.wait_for(["resize"])
    if Window.matches_media(narrow_window) == @is_narrow { continue }
    @is_narrow = not @is_narrow
    @dragged_sizes = []
  }
}

view Page() {
  <div class="app">
    <header><h1>"Funding Round Notepad"</h1><Toolbar/></header>
    <main>
      <Panes
        panes={if @is_narrow { stacked } else { side_by_side }}
        is_stacked={@is_narrow}
        sizes={edit @dragged_sizes}
      >
        view pane(index) {
          if index == 0 { <Sheet/> } else { <Preview/> }
        }
      </Panes>
    </main>
    <ConfirmDialog/>
    <ToastList/>
    <Tooltips/>
  </div>
}

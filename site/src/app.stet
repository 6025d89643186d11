import extra/panes { Pane, Panes }
import widgets/dialog
import widgets/toasts
import widgets/tooltips
import ./notebook/notebook { Notebook }
import ./top_bar { TopBar }
import ./valley/lookout { Lookout }

const side_by_side = [
  Pane { label: "Valley", least: 320 },
  Pane { label: "Notebook", size: 490, least: 320 },
]

const stacked = [
  Pane { label: "Valley", size: 310, least: 200 },
  Pane { label: "Notebook", least: 160 },
]

var is_upright = false

task follow_window {
  loop {
    (width, height) = Window.size()
    @is_upright = width < 660 or width < height
    await Window.wait_for(["resize"])
  }
}

view Page() {
  <div class="game dark">
    <TopBar/>
    <main>
      <Panes
        key={@is_upright}
        panes={if @is_upright { stacked } else { side_by_side }}
        is_stacked={@is_upright}
      >
        view pane(index) {
          if index == 0 { <Lookout/> } else { <Notebook/> }
        }
      </Panes>
    </main>
    <dialog.ConfirmDialog/>
    <toasts.ToastList/>
    <tooltips.Tooltips/>
  </div>
}

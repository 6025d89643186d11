import extra/panes { Pane, Panes }
import widgets/dialog
import widgets/shortcuts
import widgets/toasts
import widgets/tooltips
import ./help { Help }
import ./keys
import ./notebook/notebook { Notebook }
import ./rules/progress { Progress }
import ./top_bar { TopBar }
import ./valley/lookout { Lookout }

// Starting over is the one move that loses letters, so no handler or task makes it without a yes.
claim before Progress.start_over(_, _) { dialog.confirm returned true }

view Page() {
  <div class="game dark" on.keydown={keys.press(event)}>
    <TopBar on.help={help.open()}/>
    <main><Layout/></main>
    if help.is_open {
      <Help on.close={help.close()}><shortcuts.Sheet commands={keys.commands}/></Help>
    }
    <dialog.ConfirmDialog/>
    <toasts.ToastList/>
    <tooltips.Tooltips/>
  </div>
}

// The notebook lies beside the valley, or under it on an upright screen.
view Layout() {
  var window_size = Window.size()
  live is_upright = @window_size.0 < max(660, @window_size.1)

  task follow_window {
    loop {
      await Window.wait_for(["resize"])
      @window_size = Window.size()
    }
  }

  <Panes
    key={@is_upright}
    panes={if @is_upright { stacked(@window_size.1) } else { side_by_side(@window_size.0) }}
    is_stacked={@is_upright}
  >
    view pane(index) {
      if index == 0 { <Lookout/> } else { <Notebook/> }
    }
  </Panes>
}

fn side_by_side(width: Int) -> List<Pane> {
  [
    Pane { label: "Valley", least: 320 },
    Pane { label: "Notebook", size: (width * 36 / 100).clamp(380, 620), least: 320 },
  ]
}

fn stacked(height: Int) -> List<Pane> {
  [
    Pane { label: "Valley", size: (height * 39 / 100).clamp(220, 700), least: 200 },
    Pane { label: "Notebook", least: 160 },
  ]
}

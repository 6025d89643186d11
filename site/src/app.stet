import extra/panes { Pane, Panes }
import widgets/dialog
import widgets/shortcuts
import widgets/toasts
import widgets/tooltips
import ./help { Help }
import ./keys
import ./lost_notes { LostNotes }
import ./notebook/notebook { Notebook }
import ./rules/progress { Progress }
import ./top_bar { TopBar }
import ./valley/lookout { Lookout }

// Starting over is the one move that loses letters, so no handler or task makes it without a yes.
claim before Progress.start_over(_, _) { dialog.confirm returned true }

view Page() {
  <div class="game dark" on.keydown={keys.press(event)}>
    <TopBar on.help={help.open()}/>
    <LostNotes/>
    <main><Layout/></main>
    if help.is_open {
      <Help on.close={help.close()}><shortcuts.Sheet commands={keys.commands}/></Help>
    }
    <dialog.ConfirmDialog/>
    <toasts.ToastList/>
    <tooltips.Tooltips/>
  </div>
}

// The notebook lies beside the valley. It goes under it if the window is upright, or is narrow and
// has the height for both.
view Layout() {
  var window_size = Window.size()
  live is_stacked =
    @window_size.0 < @window_size.1 or (@window_size.0 < 660 and @window_size.1 >= 520)

  task follow_window {
    loop {
      await Window.wait_for(["resize"])
      @window_size = Window.size()
    }
  }

  <Panes
    key={@is_stacked}
    panes={if @is_stacked { stacked(@window_size.1) } else { side_by_side(@window_size.0) }}
    is_stacked={@is_stacked}
  >
    view pane(index) {
      if index == 0 { <Lookout/> } else { <Notebook/> }
    }
  </Panes>
}

// The least widths have to fit, with a pixel for the divider, or the panes would scroll.
fn side_by_side(width: Int) -> List<Pane> {
  notebook_least = min(320, width * 53 / 100)
  [
    Pane { label: "Valley", least: (width - notebook_least - 1).clamp(0, 320) },
    Pane { label: "Notebook", size: (width * 36 / 100).clamp(380, 620), least: notebook_least },
  ]
}

fn stacked(height: Int) -> List<Pane> {
  [
    Pane { label: "Valley", size: (height * 39 / 100).clamp(220, 700), least: 200 },
    Pane { label: "Notebook", least: 160 },
  ]
}

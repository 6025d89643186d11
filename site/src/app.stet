import extra/panes { Pane, Panes }
import widgets/dialog
import widgets/shortcuts { Command }
import widgets/toasts
import widgets/tooltips
import ./binoculars
import ./help { Help }
import ./notebook/notebook { Notebook }
import ./pencil
import ./rules/progress { Progress }
import ./top_bar { TopBar }
import ./valley/lookout { Lookout }

// Starting over is the one move that loses letters, so no handler or task makes it without a yes.
claim before Progress.start_over(_, _) { dialog.confirm returned true }

type Shortcut = next_light | put_down | help

// If this were a constant, the proof of that claim couldn't tell that its keys are valid.
live commands = [
  Command { id: Shortcut.next_light, label: "Turn to the next unread light", keys: "n" },
  Command { id: Shortcut.put_down, label: "Let go of the chosen tent", keys: "escape" },
  Command { id: Shortcut.help, label: "Show this help", keys: "?" },
]

var listener = shortcuts.Listener()
var shows_help = false

fn run(shortcut: Shortcut) {
  match shortcut {
    :next_light => if binoculars.next_light is some(tent) { binoculars.look_at(tent) }
    :put_down => pencil.put_down()
    :help => @shows_help = true
  }
}

view Page() {
  <div class="game dark" on.keydown={if @listener.press(event, @commands) is some(id) { run(id) }}>
    <TopBar on.help={@shows_help = true}/>
    <main><Layout/></main>
    if @shows_help {
      <Help on.close={@shows_help = false}><shortcuts.Sheet commands={@commands}/></Help>
    }
    <dialog.ConfirmDialog/>
    <toasts.ToastList/>
    <tooltips.Tooltips/>
  </div>
}

// The notebook lies beside the valley, or under it on an upright screen.
view Layout() {
  var window_size = Window.size()
  live is_upright = @window_size.0 < max(660, @window_size.1)

  task follow_window {
    loop {
      await Window.wait_for(["resize"])
      @window_size = Window.size()
    }
  }

  <Panes
    key={@is_upright}
    panes={if @is_upright { stacked(@window_size.1) } else { side_by_side(@window_size.0) }}
    is_stacked={@is_upright}
  >
    view pane(index) {
      if index == 0 { <Lookout/> } else { <Notebook/> }
    }
  </Panes>
}

fn side_by_side(width: Int) -> List<Pane> {
  [
    Pane { label: "Valley", least: 320 },
    Pane { label: "Notebook", size: (width * 36 / 100).clamp(380, 620), least: 320 },
  ]
}

fn stacked(height: Int) -> List<Pane> {
  [
    Pane { label: "Valley", size: (height * 39 / 100).clamp(220, 700), least: 200 },
    Pane { label: "Notebook", least: 160 },
  ]
}

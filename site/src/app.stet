import extra/panes { Pane, Panes }
import widgets/dialog
import widgets/shortcuts { Command }
import widgets/toasts
import widgets/tooltips
import ./binoculars
import ./help { Help }
import ./notebook/notebook { Notebook }
import ./pencil
import ./top_bar { TopBar }
import ./valley/lookout { Lookout }

const side_by_side = [
  Pane { label: "Valley", least: 320 },
  Pane { label: "Notebook", size: 490, least: 320 },
]

const stacked = [
  Pane { label: "Valley", size: 310, least: 200 },
  Pane { label: "Notebook", least: 160 },
]

type Shortcut = next_light | put_down | help

const commands = [
  Command { id: Shortcut.next_light, label: "Turn to the next unread light", keys: "n" },
  Command { id: Shortcut.put_down, label: "Let go of the chosen tent", keys: "escape" },
  Command { id: Shortcut.help, label: "Show this help", keys: "?" },
]

var listener = shortcuts.Listener()
var shows_help = false
var is_upright = false

fn run(shortcut: Shortcut) {
  match shortcut {
    :next_light => if binoculars.next_light is some(tent) { binoculars.look_at(tent) }
    :put_down => pencil.put_down()
    :help => @shows_help = true
  }
}

task follow_window {
  loop {
    (width, height) = Window.size()
    @is_upright = width < 660 or width < height
    await Window.wait_for(["resize"])
  }
}

view Page() {
  <div class="game dark" on.keydown={if @listener.press(event, commands) is some(id) { run(id) }}>
    <TopBar on.help={@shows_help = true}/>
    <main>
      <Panes
        key={@is_upright}
        panes={if @is_upright { stacked } else { side_by_side }}
        is_stacked={@is_upright}
      >
        view pane(index) {
          if index == 0 { <Lookout/> } else { <Notebook/> }
        }
      </Panes>
    </main>
    if @shows_help {
      <Help on.close={@shows_help = false}><shortcuts.Sheet commands={commands}/></Help>
    }
    <dialog.ConfirmDialog/>
    <toasts.ToastList/>
    <tooltips.Tooltips/>
  </div>
}

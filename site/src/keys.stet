// The keys that work anywhere on the page.
import widgets/shortcuts { Command }
import ./binoculars
import ./help
import ./pencil

pub type Shortcut = next_light | put_down | help

// If this were a constant, the proof of the claim in app.stet couldn't tell that its keys are
// valid.
pub live commands = [
  Command { id: Shortcut.next_light, label: "Turn to the next unread light", keys: "n" },
  Command { id: Shortcut.put_down, label: "Let go of the chosen tent", keys: "escape" },
  Command { id: Shortcut.help, label: "Show this help", keys: "?" },
]

var listener = shortcuts.Listener()

// The page calls this, and so does any part that would otherwise keep these keys to itself.
pub fn press(event: KeyEvent) {
  shortcut = @listener.press(event, @commands) else return
  match shortcut {
    :next_light => if binoculars.next_light is some(tent) { binoculars.look_at(tent) }
    :put_down => pencil.put_down()
    :help => help.open()
  }
}

// What the parts of the list know about its rows.
import ../game
import ../keys
import ../rules/rumor { Name }
import ../rules/scene { SeenTent }

// A row's id is its tent's name.
pub const all_ids = Name.all.map(name => Text(name.name))

pub fn tent_with(id: Str) -> SeenTent? { game.tent_named(try Name.from_name(id)) }

// A control in a row gives this its clicks and presses, or the row would take them as a choice or a
// drag.
pub fn keep_press_from_row(event: PointerEvent) { event.stop_propagation() }

// It gives this its keys, or the row would take them as moves. The page's own keys still have to
// work, even in a place, which they'd otherwise keep out of as a field.
pub fn keep_key_from_row(event: KeyEvent) {
  event.stop_propagation()
  keys.press(KeyEvent { ..event, in_text_field: false })
}

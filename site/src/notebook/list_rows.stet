// What the parts of the list know about its rows.
import ../game
import ../rules/rumor { Name, Tent }

// A row's id is its tent's name.
pub const all_ids = Name.all.map(name => Text(name.name))

pub fn tent_with(id: Str) -> Tent? { game.tent_named(try Name.from_name(id)) }

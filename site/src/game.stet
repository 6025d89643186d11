// The night that's being played, and what the player has found out about it.
import ./rules/nights { Night }
import ./rules/notes { Letters }
import ./rules/rumor { Name }

pub var night: Night = 1
pub var letters = Letters()

pub live truth = nights.rumor_for(@night)

// These go from west to east, since the order in which they heard would give the answer away.
pub live tents = @truth.tents.sorted_by(tent => Int(tent.name))
pub live unread = @tents.filter(tent => not @letters.has_read(tent))

pub fn write_down(name: Name, position: Int) { @letters.write(name, position) }

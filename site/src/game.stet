// The night that's being played, and what the player has found out about it.
import ./rules/message { spell }
import ./rules/nights { Night }
import ./rules/inquiry { Inquiry }
import ./rules/rumor { Name, Tent }
import ./rules/sight

pub var night: Night = 1
pub var inquiry = Inquiry()

pub live letters = @inquiry.letters
pub live arrows = @inquiry.arrows
pub live is_solved = @inquiry.is_solved

pub live truth = nights.rumor_for(@night)
pub live hearsay = spell(@truth.tents[nights.most_garbled(@truth)].message)

// These go from west to east, since the order in which they heard would give the answer away.
pub live tents = @truth.tents.sorted_by(tent => Int(tent.name))
pub live unread = @tents.filter(tent => not @letters.has_read(tent))

pub fn write_down(name: Name, position: Int) { @inquiry.letters.write(name, position) }

pub fn can_see(a: Tent, b: Tent) -> Bool { sight.can_see(@truth.crags, a.place, b.place) }

// Who told this tent, according to the player.
pub fn teller_of(listener: Tent) -> Tent? { @truth.tent(try @arrows.teller_of(listener.name)) }

pub fn draw(teller: Name, listener: Name) -> Bool { @inquiry.draw(teller, listener) }

pub fn erase(listener: Name) { @inquiry.erase(listener) }

pub fn check() { @inquiry.check(@truth) }

pub fn take_hint() { @inquiry.take_hint() }

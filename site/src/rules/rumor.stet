// What really happened on one night. The claims on Rumor hold for every night that can be played,
// however it was thought up. one_answer.stet shows why they leave her just one answer.
import json { Json }
import ./message { Message, can_relay, seems_relayed }
import ./sight { Crag, Point, can_see, is_clear }

// These are in alphabetical order, and nights.stet gives them out from west to east.
pub type Name =
  | acorn
  | birch
  | cedar
  | dipper
  | elk
  | fern
  | grouse
  | heron
  | ivy
  | juniper
  | kestrel
  | loon

pub Name is Json

pub fn Name.title(self) -> Text { @name[..1].upper_ascii() + @name[1..] }

// A key to sort by.
pub fn Name.alphabetical_order(self) -> Int { Int(self) }

// Its `site` is where its light is in the valley. Mist hides that light from the player, and from
// nobody else.
pub data Tent { key name: Name, site: Point, message: Message, is_misted: Bool = false }

// The tents are in the order in which they heard, and `tellers` has the position of the tent that
// told each. The first tent started it, and counts as its own teller.
pub type Rumor {
  pub readonly crags: List<Crag>,
  pub readonly tents: List<Tent>,
  pub readonly tellers: List<Size>,
}
  claim @tents.size == @tellers.size > 0
  claim every i in 1..@tents.size { @tellers[i] < i }
  claim every i in 0..@tents.size {
    every j in 0..i { @tents[i].name != @tents[j].name }
  }
  // A message passes only between tents with a clear line of sight.
  claim every i in 1..@tents.size { is_clear(@crags, @tents[@tellers[i]].site, @tents[i].site) }
  // No crag is moved out of a relay's way.
  claim every method { @crags == old @crags }
  // Each relay changes at most one word, and keeps the changes that were made before it.
  claim every i in 1..@tents.size { can_relay(@tents[@tellers[i]].message, @tents[i].message) }
  // The clues rule out every other teller. The one exception is a listener who copied the message
  // exactly, and even that is ruled out for the tent that started it.
  claim every i in 0..@tents.size {
    every j in 0..@tents.size {
      if i != j and could_tell(@crags, @tents[j], @tents[i]) {
        i > 0 and (@tellers[i] == j or (j > 0 and @tellers[j] == i))
      }
    }
  }

// Whether the clues allow that one tent told another.
pub fn could_tell(crags: [Crag], teller: Tent, listener: Tent) -> Bool {
  can_relay(teller.message, listener.message) and can_see(crags, teller.site, listener.site)
}

pub fn Rumor.new(take crags: List<Crag>, take origin: Tent) -> Rumor {
  claim result.crags == crags and result.tents == [origin]

  Rumor { crags, tents: [origin], tellers: [0] }
}

// Adds a tent that heard from the one at position `teller`. Returns false if that breaks a rule, or
// if it would give the puzzle a second answer.
pub fn Rumor.relay(edit self, teller: Size, take listener: Tent) -> Bool {
  require teller < @tents.size
  claim if result { @tents == old @tents + [listener] } else { identical(self, old self) }
  claim if result { @tellers == old @tellers + [teller] }

  if not could_tell(@crags, @tents[teller], listener) { return false }
  for position, other in @tents {
    if other.name == listener.name { return false }
    if position != teller and could_tell(@crags, other, listener) { return false }
    if (position != teller or position == 0) and could_tell(@crags, listener, other) {
      return false
    }
  }

  @tents.push(listener)
  @tellers.push(teller)
  true
}

pub fn Rumor.cover_in_mist(edit self, position: Size) {
  require position < @tents.size

  @tents[position].is_misted = true
}

// The player isn't shown where a word was dropped. In a fair rumor, that never misleads her.
pub fn Rumor.is_fair(self) -> Bool {
  @tents.all(
    a => @tents.all(b => seems_relayed(a.message, b.message) == can_relay(a.message, b.message))
  )
}

pub fn Rumor.origin(self) -> read Tent { @tents[0] }

pub fn Rumor.tent(self, name: Name) -> read Tent? {
  claim every tent in @tents { (result == tent) == (tent.name == name) }

  @tents.first_where(tent => tent.name == name)
}

// The tents through which the rumor reached the one at this position, from the first to that one.
pub fn Rumor.trail(self, position: Size) -> List<Tent> {
  require position < @tents.size

  if position == 0 { [@tents[0]] } else { @trail(@tellers[position]) + [@tents[position]] }
}

spec fn descends(rumor: Rumor, later: Size, earlier: Size) -> Bool {
  decreases later

  later == earlier
    or (0 < later < rumor.tents.size and descends(rumor, rumor.tellers[later], earlier))
}

// Once a word has been swapped or dropped, every copy that descends from that one has the same
// change.
pub proof fn changes_are_inherited(rumor: Rumor, later: Size, earlier: Size, place: Size) {
  require later < rumor.tents.size
    and earlier < rumor.tents.size
    and descends(rumor, later, earlier)
  require place < rumor.tents[earlier].message.size
  require rumor.tents[earlier].message[place] is not :plain(_)
  claim rumor.tents[later].message.get(place) == rumor.tents[earlier].message[place]
  decreases later

  if later != earlier {
    changes_are_inherited(rumor, rumor.tellers[later], earlier, place)
  }
}

// Any two versions line up, so the notebook can compare them.
pub proof fn versions_line_up(rumor: Rumor, position: Size) {
  require position < rumor.tents.size
  claim rumor.tents[position].message.size == rumor.tents[0].message.size
  decreases position

  if position > 0 { versions_line_up(rumor, rumor.tellers[position]) }
}

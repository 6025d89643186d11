// What the page may know of a night until it's solved. No misted tent's words are in it.
import ./message { Message, spell }
import ./rumor { Rumor, Tent }
import ./sight { Crag }

// The tents are in alphabetical order, since the one in which they heard would give the answer
// away. A misted one's message is empty, so its light stays dark and leaves nothing to read.
pub data Scene { crags: List<Crag>, tents: List<Tent>, hearsay: Text }

pub fn Scene.new(truth: Rumor) -> Scene {
  claim every tent in result.tents {
    if tent.is_misted { tent.message.is_empty() } else { truth.tents.has(tent) }
  }

  seen = truth.tents.map(as_seen)
  Scene {
    crags: truth.crags,
    tents: seen.sorted_by(tent => tent.name.alphabetical_order()),
    hearsay: spell(most_garbled(seen)),
  }
}

fn as_seen(tent: Tent) -> Tent {
  if tent.is_misted { Tent { ..tent, message: [] } } else { tent }
}

// The tents of a night that has been solved, in the same order.
pub fn without_mist(truth: Rumor) -> List<Tent> {
  truth.tents
    .map(tent => Tent { ..tent, is_misted: false })
    .sorted_by(tent => tent.name.alphabetical_order())
}

// The version that has strayed furthest, of those that a light shows. If none does, there's nothing
// to quote.
pub fn most_garbled(tents: [Tent]) -> Message {
  claim if tents.any(tent => not tent.is_misted) {
    any tent in tents { not tent.is_misted and tent.message == result }
  }

  lights = tents.filter(tent => not tent.is_misted)
  lights.max_by(tent => tent.message.count(word => word is not :plain(_)))?.message else []
}

// Two nights that differ only in what their misted tents said look the same.
pub proof fn mist_hides_every_word(one: Rumor, other: Rumor) {
  require one.crags == other.crags and one.tents.size == other.tents.size
  require every i, tent in one.tents {
    other.tents[i]
      == if tent.is_misted { Tent { ..tent, message: other.tents[i].message } } else { tent }
  }

  claim Scene(one) == Scene(other)
}

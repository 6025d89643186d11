// What the page may know of a night until it's solved. No misted tent's words are in it.
import ./message { Message, spell }
import ./rumor { Name, Rumor, Tent }
import ./sight { Crag, Point }

// A tent as the player can see it. While it's misted, it has no message for her to read.
pub data SeenTent { key name: Name, site: Point, message: Message? }

pub fn SeenTent.is_misted(self) -> Bool { @message is none }

// The tents go alphabetically, since the order in which they heard would give the answer away.
pub data Scene { crags: List<Crag>, tents: List<SeenTent>, hearsay: Text }

pub fn Scene.new(truth: Rumor) -> Scene {
  claim every seen in result.tents {
    if seen.message is some(message) {
      truth.tents.has(Tent { name: seen.name, site: seen.site, message, is_misted: false })
    }
  }

  Scene {
    crags: truth.crags,
    tents: alphabetically(truth.tents.map(through_mist)),
    hearsay: spell(most_garbled(truth.tents)),
  }
}

fn through_mist(tent: Tent) -> SeenTent {
  SeenTent {
    name: tent.name,
    site: tent.site,
    message: if tent.is_misted { none } else { tent.message },
  }
}

// The tents of a night that has been solved.
pub fn without_mist(truth: Rumor) -> List<SeenTent> {
  alphabetically(truth.tents.map(tent => SeenTent {
    name: tent.name,
    site: tent.site,
    message: tent.message,
  }))
}

fn alphabetically(take tents: List<SeenTent>) -> List<SeenTent> {
  tents.sort_by(tent => tent.name.alphabetical_order())
  tents
}

// The version that has strayed furthest, of those that a light shows. If none does, there's nothing
// to quote.
pub fn most_garbled(tents: [Tent]) -> Message {
  claim if tents.any(tent => not tent.is_misted) {
    any tent in tents { not tent.is_misted and tent.message == result }
  }

  lights = tents.filter(tent => not tent.is_misted)
  lights.max_by(tent => tent.message.count(word => word is not :plain(_)))?.message else []
}

// Two nights that differ only in what their misted tents said look the same.
pub proof fn mist_hides_every_word(one: Rumor, other: Rumor) {
  require one.crags == other.crags and one.tents.size == other.tents.size
  require every i, tent in one.tents {
    other.tents[i]
      == if tent.is_misted { Tent { ..tent, message: other.tents[i].message } } else { tent }
  }

  claim Scene(one) == Scene(other)
}

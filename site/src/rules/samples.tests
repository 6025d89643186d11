// What the tests of the rules share: a shorthand for tents, a rumor that was worked out by hand,
// and night 1 with one tent misted.
import ./message { Message, Word }
import ./nights
import ./rumor { Name, Rumor, Tent }
import ./sight { Coordinate, Crag, Point }
import ./signal { Signal }

// In this shorthand, "-" is a dropped word and "!" marks a wild one.
pub fn words(text: Str) -> Message {
  text.split(' ').list().map(word => {
    if word == "-" { return Word.dropped }
    if word.strip_suffix("!") is some(wild) { Word.wild(wild) } else { Word.plain(word) }
  })
}

pub fn tent(name: Name, x: Coordinate, y: Coordinate, text: Str) -> Tent {
  Tent { name, site: Point { x, y }, message: words(text) }
}

pub fn misted(name: Name, x: Coordinate, y: Coordinate, text: Str) -> Tent {
  Tent { ..tent(name, x, y, text), is_misted: true }
}

// Four tents round one crag.
//
//   Acorn -----> Birch
//     |       ^    |
//     v      / \   v
//   Cedar   /___\ Dipper
pub fn small_rumor() -> Rumor {
  crag = Crag {
    left: Point { x: 30, y: 110 },
    peak: Point { x: 50, y: 30 },
    right: Point { x: 70, y: 110 },
  }

  var made = Rumor([crag], tent(:acorn, 0, 0, "TWO DAMP MICE"))
  expect made.relay(0, tent(:birch, 100, 0, "TWO DAMP YETIS!"))
  expect made.relay(0, tent(:cedar, 0, 100, "TWO - MICE"))
  expect made.relay(1, tent(:dipper, 100, 100, "TWO - YETIS!"))
  made
}

// Night 1, on which Cedar told Dipper, who told Acorn and Birch. The ridge parts Cedar from those
// two.
pub fn first_night_with_mist(name: Name) -> Rumor {
  var made = nights.rumor_for(1)
  made.cover_in_mist(made.tents.find_where(tent => tent.name == name) else panic("no such tent"))
  made
}

// Dipper says TWO DAMP MICE FOUND PIRATE TOAST, which Acorn and Birch give away between them.
pub fn dipper_in_mist() -> Rumor { first_night_with_mist(:dipper) }

pub fn flashes(signal: Signal, from: Size, until: Size) -> Text {
  List.filled_by(until - from, i => if signal.at(from + i).is_lit { "#" } else { "_" }).join("")
}

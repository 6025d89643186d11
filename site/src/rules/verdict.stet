// Judges the player's family tree, and explains what's wrong with it.
import json { Json }
import ./message { Word, differences }
import ./notes { Tree }
import ./rumor { Name, Rumor, Tent }

fn true_teller(truth: Rumor, position: Size) -> Name? {
  if position == 0 { none } else { truth.tents[truth.tellers[position]].name }
}

fn positions(truth: Rumor) -> List<Int> { List.filled_by(truth.tents.size, position => position) }

pub fn is_right(truth: Rumor, tree: Tree) -> Bool {
  claim result
    == (tree.teller_of(truth.tents[0].name) is none
      and has_true_words(truth, tree)
      and every i in 1..truth.tents.size {
        tree.teller_of(truth.tents[i].name) == truth.tents[truth.tellers[i]].name
      })

  for position, tent in truth.tents {
    if tree.teller_of(tent.name) != true_teller(truth, position) { return false }
    if not wrong_places(tent, tree).is_empty() { return false }
  }

  true
}

spec fn has_true_words(truth: Rumor, tree: Tree) -> Bool {
  every tent in truth.tents {
    not tent.is_misted
      or every place, word in tent.message { tree.word_of(tent.name, place) == word }
  }
}

// The places of a misted tent that are wrong or empty, in order.
fn wrong_places(tent: Tent, tree: Tree) -> List<Size> {
  claim result.is_empty()
    == (not tent.is_misted
      or every place, word in tent.message { tree.word_of(tent.name, place) == word })

  var places = List<Size>()
  if not tent.is_misted { return places }
  for place, word in tent.message {
    if tree.word_of(tent.name, place) != word { places.push(place) }
  }

  places
}

// Each is a teller and a listener.
pub fn wrong_arrows(truth: Rumor, tree: Tree) -> List<(Tent, Tent)> {
  positions(truth).filter_map(position => {
    listener = truth.tents[position]
    teller = try truth.tent(try tree.teller_of(listener.name))
    if teller.name == true_teller(truth, position) { none } else { (teller, listener) }
  })
}

// What she's told when her tree is turned down.
pub fn complaint(truth: Rumor, tree: Tree) -> Text {
  arrows = wrong_arrows(truth, tree).size
  words = truth.tents.sum(tent => wrong_places(tent, tree).size)
  what = if words == 0 {
    arrows.with_noun("arrow is", "arrows are")
  } else if arrows == 0 {
    words.with_noun("word is", "words are")
  } else {
    "{arrows.with_noun("arrow", "arrows")} and {words.with_noun("word", "words")} are"
  }

  "Not quite: {what} wrong."
}

// An arrow's teller comes before its listener. On one night, each hint has a sentence of its own.
pub type Hint =
  | told(Name, Name)
  | did_not_tell(Name, Name)
  | has_word(Name, Size, Word)
  | looks_right

pub Hint is Json

// Explains a wrong arrow if there is one, and otherwise gives away a missing one, or else a word.
pub fn hint(truth: Rumor, tree: Tree) -> Hint {
  if wrong_arrows(truth, tree).last() is some((teller, listener)) {
    return :did_not_tell(teller.name, listener.name)
  }

  missing = positions(truth)
      .last_where(position => position > 0 and tree.teller_of(truth.tents[position].name) is none)
    else return hint_about_words(truth, tree)
  :told(truth.tents[truth.tellers[missing]].name, truth.tents[missing].name)
}

fn hint_about_words(truth: Rumor, tree: Tree) -> Hint {
  for tent in truth.tents.sorted_by(it => it.name.alphabetical_order()) {
    if wrong_places(tent, tree).first() is some(place) {
      return :has_word(tent.name, place, tent.message[place])
    }
  }

  :looks_right
}

// Whether she has used this hint, once she has changed her tree to this one.
pub fn Hint.is_used_in(self, changed: Tree) -> Bool {
  match self {
    :told(teller, listener) => changed.teller_of(listener) == teller
    :did_not_tell(teller, listener) => changed.teller_of(listener) != teller
    :has_word(name, place, word) => changed.word_of(name, place) == word
    :looks_right => true
  }
}

pub fn Hint.sentence(self, truth: Rumor) -> Text {
  match self {
    :told(teller, listener) => "{teller.title()} told {listener.title()}."
    :did_not_tell(teller, listener) => {
      denial = "{teller.title()} didn't tell {listener.title()}."

      // A save that was edited by hand can name a tent that isn't there.
      heard = truth.tent(teller) else return denial
      repeated = truth.tent(listener) else return denial
      if heard.is_misted or repeated.is_misted { return denial }
      "{denial} {objection(heard.message, repeated.message)}"
    }
    :has_word(name, place, word) =>
      "{name.title()} has {word.spelling() else "no word"} in place {place + 1}."
    :looks_right => "Your tree looks right. Go ahead and check it."
  }
}

fn objection(heard: [Word], repeated: [Word]) -> Text {
  match differences(heard, repeated) {
    [] => "Their words match, but the message didn't go that way."
    [place] => objection_to_change(heard[place], repeated[place])
    places => "They differ in {places.size} words, and a relay changes at most one."
  }
}

fn objection_to_change(heard: Word, repeated: Word) -> Text {
  match (heard, repeated) {
    (:dropped, :plain(word) | :wild(word)) =>
      "A relay never adds a word, so {word} came from somewhere else."
    (:wild(word), :plain(tame)) => "Rumors only get wilder, so {word} wouldn't turn into {tame}."
    (:wild(word), _) => "{word} had been swapped in, so every later copy would keep it."
    else => "The words fit, but a ridge is in the way."
  }
}

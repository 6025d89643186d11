// What the player has written down on one night: the letters she's caught, the arrows she's drawn,
// and the words she's guessed.
import json { Json }
import ./message { Word, spell }
import ./rumor { Name }
import ./signal { Signal }

// For each tent, the positions in its message of the letters that she has read.
pub type Letters { caught: Map<Name, Set<Int>> = Map() }
  claim every method { @keeps(old self) }

pub Letters is Json

pub fn Letters.new() -> Letters { Letters {} }

pub spec fn Letters.keeps(self, earlier: Letters) -> Bool {
  every name: Name {
    every position: Int { @has(name, position) or not earlier.has(name, position) }
  }
}

pub fn Letters.has(self, name: Name, position: Int) -> Bool {
  @caught.get(name) is some(positions) and positions.has(position)
}

pub fn Letters.write(edit self, name: Name, position: Int) {
  // That letter is added, and no other is gained or lost.
  claim every other: Name {
    every at: Int {
      @has(other, at) == ((old self).has(other, at) or (other == name and at == position))
    }
  }

  @caught.get_or_insert(name, Set<Int>()).add(position)
}

// Writes down each letter that a tent's light completes, from one time until another.
pub fn Letters.watch(edit self, name: Name, light: Signal, from: Size, until: Size) {
  claim @has_seen(name, light, from, until)
  claim @gained_only(old self, name, light, from, until)

  for position in light.watch(from, until) { @write(name, position) }
}

// Whether she already has each of those letters.
pub spec fn Letters.has_seen(self, name: Name, light: Signal, from: Size, until: Size) -> Bool {
  every time in from..until {
    if light.at(time).completes is some(position) { @has(name, position) }
  }
}

// Whether those are the only letters that she didn't have earlier.
pub spec fn Letters.gained_only(
  self,
  earlier: Letters,
  name: Name,
  light: Signal,
  from: Size,
  until: Size,
) -> Bool {
  every other: Name {
    every position: Int {
      not @has(other, position)
        or earlier.has(other, position)
        or (other == name and any time in from..until { light.at(time).completes == position })
    }
  }
}

pub fn Letters.would_gain(self, name: Name, light: Signal, from: Size, until: Size) -> Bool {
  claim result == not @has_seen(name, light, from, until)

  light.watch(from, until).any(position => not @has(name, position))
}

pub fn Letters.has_read(self, name: Name, message: [Word]) -> Bool {
  claim result
    == every position, letter in spell(message).bytes { letter == ' ' or @has(name, position) }

  claim result == (@transcript(name, message) == spell(message))

  not @transcript(name, message).has('_')
}

// A tent's message, with an underscore for each letter that she's yet to catch.
pub fn Letters.transcript(self, name: Name, message: [Word]) -> Text {
  claim result.size == spell(message).size
  claim every position, letter in spell(message).bytes {
    result[position] == if letter == ' ' or @has(name, position) { letter } else { '_' }
  }

  var text = ""
  for position, letter in spell(message).bytes {
    text.push(if letter == ' ' or @has(name, position) { letter } else { '_' })
  }

  text
}

// Her family tree, which gives each listener at most one teller. It has her words for the misted
// tents too, by their places, which count from 0.
pub type Tree {
  pub readonly tellers: Map<Name, Name> = Map(),
  pub readonly words: Map<(Name, Size), Word> = Map(),
}
  claim every method except [guess] { identical(@words, old @words) }

pub Tree is Json

pub fn Tree.new() -> Tree { Tree {} }

pub fn Tree.teller_of(self, listener: Name) -> Name? { @tellers.get(listener) }

pub fn Tree.word_of(self, name: Name, place: Size) -> Word? { @words.get((name, place)) }

// Fills a place, or with none, clears it.
pub fn Tree.guess(edit self, name: Name, place: Size, word: Word?) {
  claim @word_of(name, place) == word and identical(@tellers, old @tellers)
  claim every other: Name {
    every at: Size {
      (other == name and at == place) or @word_of(other, at) == (old self).word_of(other, at)
    }
  }

  if word is some(chosen) {
    @words[(name, place)] = chosen
  } else {
    _ = @words.swap_remove((name, place))
  }
}

// The new arrow replaces the listener's old one, and any that ran the other way between the two.
// Returns false if it would close a circle.
pub fn Tree.draw(edit self, teller: Name, listener: Name) -> Bool {
  claim if result { @teller_of(listener) == teller } else { identical(self, old self) }
  claim every other: Name {
    other == teller or other == listener or @teller_of(other) == (old self).teller_of(other)
  }

  if @teller_of(teller) == listener {
    @erase(teller)
  } else if @descends(teller, listener) {
    return false
  }

  @tellers[listener] = teller
  true
}

pub fn Tree.erase(edit self, listener: Name) {
  claim @teller_of(listener) is none
  claim every other: Name {
    other == listener or @teller_of(other) == (old self).teller_of(other)
  }

  _ = @tellers.swap_remove(listener)
}

pub fn Tree.descends(self, later: Name, earlier: Name) -> Bool {
  var name = later
  for _ in Name.all {
    if name == earlier { return true }
    name = @teller_of(name) else return false
  }

  false
}

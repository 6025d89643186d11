// What a relay may do to a message.
import json { Json }

part proofs/message

// Morse has a code for each of these letters, and none can be taken for the gap between two words.
pub type Spelling = Text where it.size > 0 and it.bytes.all(letter => letter is 'A'..='Z')

// A rumor begins with plain words. A relay may swap one for something wild, or drop it. A dropped
// word keeps its place in the list, so that two versions line up.
pub type Word = plain(Spelling) | wild(Spelling) | dropped
pub Word is Json

pub type Message = List<Word>

pub fn Word.spelling(self) -> Text? {
  match self {
    :plain(text) | :wild(text) => text
    :dropped => none
  }
}

// The message as a flashlight sends it.
pub fn spell(message: [Word]) -> Text {
  // Cutting it at its spaces gives back just the words that weren't dropped, in order.
  claim words_in(result) == kept_words(message)
  claim every letter in result.bytes { letter is 'A'..='Z' | ' ' }

  proof spellings_are_kept(message)
  message.filter_map(word => word.spelling()).join(" ")
}

pub spec fn words_in(text: [u8]) -> [[u8]] {
  if text.size == 0 { [] } else { text.parts(' ') }
}

pub spec fn kept_words(message: [Word]) -> [[u8]] {
  message.flat_map(word => match word {
    :plain(text) | :wild(text) => [text.bytes]
    :dropped => []
  })
}

pub fn Word.can_become(self, later: Word) -> Bool {
  self == later or (self is :plain(_) and later is not :plain(_))
}

// The places at which two versions of a message differ, in order.
pub fn differences(a: [Word], b: [Word]) -> List<Int> {
  require a.size == b.size
  claim every place in result { 0 <= place < a.size and a[place] != b[place] }
  claim every place in 0..a.size { a[place] == b[place] or result.has(place) }
  claim every i in 1..result.size { result[i - 1] < result[i] }

  var places = List<Int>()
  for place in 0..a.size {
    if a[place] != b[place] { places.push(place) }
  }

  places
}

// Whether someone who was sent `heard` might pass it on as `repeated`.
pub fn can_relay(heard: [Word], repeated: [Word]) -> Bool {
  // At most one word changes.
  claim if result {
    heard.size == repeated.size and every first in 0..heard.size {
      every second in 0..first {
        heard[first] == repeated[first] or heard[second] == repeated[second]
      }
    }
  }

  // A change that was made earlier is passed on exactly.
  claim if result {
    every place in 0..heard.size { heard[place] is :plain(_) or repeated[place] == heard[place] }
  }

  // Nothing that the rules allow is refused, so no rival answer to a puzzle is overlooked.
  claim if heard == repeated { result }
  claim every changed in 0..heard.size {
    if heard.size == repeated.size
        and heard[changed] is :plain(_)
        and repeated[changed] is not :plain(_) {
      result or any place in 0..heard.size { place != changed and heard[place] != repeated[place] }
    }
  }

  if heard.size != repeated.size { return false }
  match differences(heard, repeated) {
    [] => true
    [place] => heard[place].can_become(repeated[place])
    else => false
  }
}

// Whether it looks that way to the player, who isn't shown where a word was dropped. To her,
// "TWO _ MICE" seems to have been passed on as "_ GIANT MICE", though they differ in two places.
pub fn seems_relayed(heard: [Word], repeated: [Word]) -> Bool {
  claim result == is_one_change(sent(heard), sent(repeated))

  before = heard.filter(word => word is not :dropped)
  after = repeated.filter(word => word is not :dropped)
  if before.size != after.size + 1 { return can_relay(before, after) }
  for place, word in before {
    if word is :plain(_)
        and before[..place] == after[..place]
        and before[place + 1..] == after[place..] {
      return true
    }
  }

  false
}

// The rule as the player applies it, to two texts' words: they're the same, or one dull word is
// gone, or one has been swapped for a wild one.
pub spec fn reads_as_relay(heard: [[u8]], repeated: [[u8]], wild: [[u8]]) -> Bool {
  heard == repeated or any place in 0..heard.size {
    not wild.has(heard[place])
      and (repeated == heard.without(place)
        or (repeated.size == heard.size
          and wild.has(repeated[place])
          and repeated == heard.with_item_at(place, repeated[place])))
  }
}

// Whether someone who takes just these words to be wild is right about a message.
pub spec fn sorts_rightly(wild: [[u8]], message: [Word]) -> Bool {
  every word in message {
    match word {
      :plain(text) => not wild.has(text.bytes)
      :wild(text) => wild.has(text.bytes)
      :dropped => true
    }
  }
}

pub proof fn seems_as_it_reads(heard: [Word], repeated: [Word], wild: [[u8]]) {
  require sorts_rightly(wild, heard) and sorts_rightly(wild, repeated)
  claim is_one_change(sent(heard), sent(repeated))
    == reads_as_relay(kept_words(heard), kept_words(repeated), wild)

  // In each message, a word's spelling says whether it's dull or wild.
  sent_words_line_up(heard, wild)
  sent_words_line_up(repeated, wild)
  changes_line_up(sent(heard), sent(repeated), kept_words(heard), kept_words(repeated), wild)
}

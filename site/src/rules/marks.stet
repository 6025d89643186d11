// How the notebook marks one version of the rumor, when it's compared with another.
import ./message { Spelling, Word, can_relay }

// A word is `struck` if only the other version has it, and there's a `gap` if neither does.
pub type Mark = same(Spelling) | dull(Spelling) | wild(Spelling) | struck(Spelling) | gap

table mark_for(word: Word, other: Word) -> Mark {
  :dropped     | :dropped                    => :gap
  :dropped     | :plain(text) or :wild(text) => :struck(text)
  :plain(text) | _                           => if word == other { :same(text) } else { :dull(text) }
  :wild(text)  | _                           => if word == other { :same(text) } else { :wild(text) }
}

pub fn compare(words: [Word], other: [Word]) -> List<Mark> {
  require words.size == other.size
  claim result.size == words.size

  // A word that both have says nothing of its kind, so the starter isn't given away at a glance.
  claim every place, mark in result { (mark is :same(_) | :gap) == (words[place] == other[place]) }
  claim every place, mark in result {
    match mark {
      :same(text) => words[place].spelling() == text
      :dull(text) => words[place] == :plain(text)
      :wild(text) => words[place] == :wild(text)
      :struck(text) => words[place] is :dropped and other[place].spelling() == text
      :gap => words[place] is :dropped
    }
  }

  List.filled_by(words.size, place => mark_for(words[place], other[place]))
}

// The rule as the player applies it to two rows, each compared with the other. It takes no view of
// any word: the teller has at most one marked, which is dull, and the listener has none that's
// dull.
pub spec fn shows_as_relay(teller: [Mark], listener: [Mark]) -> Bool {
  teller.all(mark => mark is not :wild(_) | :struck(_))
    and teller.count(mark => mark is :dull(_)) <= 1
    and listener.all(mark => mark is not :dull(_))
}

pub proof fn marks_show_each_relay(heard: [Word], repeated: [Word]) {
  require heard.size == repeated.size
  claim shows_as_relay(compare(heard, repeated), compare(repeated, heard))
    == can_relay(heard, repeated)
}

// Why each night has one answer. That depends on what the player goes by, so there are four ways to
// say that a guess fits. They're kept apart, so that a slip in one can't change the others.
//
// - `fits_the_clues` assumes that she knows every tent's words, which of them are wild, and where
//   one was dropped. No light shows all that, but it's what Rumor's claims speak of, so the other
//   three are each proved by way of it.
// - `Reading.fits` assumes that she has only each light's text, and can tell a dull word from a
//   wild one. It's needed because a text doesn't show where a word was dropped, which could let in
//   a second answer. `Rumor.is_fair` rules that out.
// - `fits_the_marks` assumes that she has only the notebook's marks, and no opinion of any word.
//   It's needed so that the answer is never a matter of taste.
// - `Answer.fits` assumes what `fits_the_clues` does, but only of the tents that aren't misted.
//   It's needed because the other three take every tent's words as given, and in mist some are part
//   of the guess. mist.stet says which nights that leaves with one answer, and proves it.
//
// In all four, she knows which tents can see each other.
import ./marks { compare, shows_as_relay }
import ./message { Message, can_relay, reads_as_relay, sorts_rightly, spell, words_in }
import ./rumor { Rumor, could_tell }
import ./sight { is_clear }

// A guess names a teller for every tent but `start`. It fits if the clues allow each of those, and
// no two tents are said to have told each other.
spec fn fits_the_clues(rumor: Rumor, start: Size, guess: [Size]) -> Bool {
  guess.size == rumor.tents.size and every i, teller in guess {
    i == start
      or (teller < guess.size
        and teller != i
        and (teller == start or guess[teller] != i)
        and could_tell(rumor.crags, rumor.tents[teller], rumor.tents[i]))
  }
}

// Only the truth fits the clues, for someone who knows where each word was dropped.
pub proof fn has_one_answer(rumor: Rumor, start: Size, guess: [Size], position: Size) {
  require fits_the_clues(rumor, start, guess) and 0 < position < guess.size
  claim start == 0 and guess[position] == rumor.tellers[position]
  decreases guess.size - position

  if guess[position] > position { has_one_answer(rumor, start, guess, guess[position]) }
}

// What the player has to go on, apart from the picture: each tent's text, and which words are wild.
spec data Reading { texts: List<List<u8>>, wild: List<List<u8>> }

spec fn Reading.is_of(self, rumor: Rumor) -> Bool {
  @texts.size == rumor.tents.size and every i, tent in rumor.tents {
    spell(tent.message) returns _
      and spell(tent.message).bytes == @texts[i]
      and sorts_rightly(@wild, tent.message)
  }
}

// This is like `fits_the_clues`, but never looks at a Message.
spec fn Reading.fits(self, rumor: Rumor, start: Size, guess: [Size]) -> Bool {
  guess.size == rumor.tents.size == @texts.size and every i, teller in guess {
    i == start
      or (teller < guess.size
        and teller != i
        and (teller == start or guess[teller] != i)
        and is_clear(rumor.crags, rumor.tents[teller].site, rumor.tents[i].site)
        and reads_as_relay(words_in(@texts[teller]), words_in(@texts[i]), @wild))
  }
}

// A player who reasons soundly is never told that she's wrong. The truth fits what she reads, and
// nothing else does.
pub proof fn reads_as_one_answer(rumor: Rumor, reading: Reading, start: Size, guess: [Size]) {
  require rumor.is_fair() and reading.is_of(rumor)
  claim reading.fits(rumor, 0, rumor.tellers)
  claim if reading.fits(rumor, start, guess) {
    every position in 1..guess.size { start == 0 and guess[position] == rumor.tellers[position] }
  }

  prove every i, a in rumor.tents {
    every j, b in rumor.tents {
      reads_as_relay(words_in(reading.texts[i]), words_in(reading.texts[j]), reading.wild)
        == can_relay(a.message, b.message)
    }
  } by {
    message.seems_as_it_reads(a.message, b.message, reading.wild)
  }

  if reading.fits(rumor, start, guess) {
    prove every position in 1..guess.size {
      start == 0 and guess[position] == rumor.tellers[position]
    } by {
      has_one_answer(rumor, start, guess, position)
    }
  }
}

// This is like `fits_the_clues` too, but goes by the notebook's marks, and by no opinion of a word.
spec fn fits_the_marks(rumor: Rumor, start: Size, guess: [Size]) -> Bool {
  guess.size == rumor.tents.size and every i, teller in guess {
    i == start
      or (teller < guess.size
        and teller != i
        and (teller == start or guess[teller] != i)
        and is_clear(rumor.crags, rumor.tents[teller].site, rumor.tents[i].site)
        and is_marked_as_relay(rumor.tents[teller].message, rumor.tents[i].message))
  }
}

spec fn is_marked_as_relay(heard: Message, repeated: Message) -> Bool {
  heard.size == repeated.size and shows_as_relay(compare(heard, repeated), compare(repeated, heard))
}

// The truth fits the marks, and nothing else does.
pub proof fn marks_leave_one_answer(rumor: Rumor, start: Size, guess: [Size]) {
  claim fits_the_marks(rumor, 0, rumor.tellers)
  claim if fits_the_marks(rumor, start, guess) {
    every position in 1..guess.size { start == 0 and guess[position] == rumor.tellers[position] }
  }

  prove every a in rumor.tents {
    every b in rumor.tents {
      is_marked_as_relay(a.message, b.message) == can_relay(a.message, b.message)
    }
  } by {
    if a.message.size == b.message.size { marks.marks_show_each_relay(a.message, b.message) }
  }

  if fits_the_marks(rumor, start, guess) {
    prove every position in 1..guess.size {
      start == 0 and guess[position] == rumor.tellers[position]
    } by {
      has_one_answer(rumor, start, guess, position)
    }
  }
}

// What someone might take to have happened: who started it, who told each other tent, what each
// said, and when each heard.
pub data Answer { start: Size, tellers: List<Size>, words: List<Message>, times: List<Size> }

// It fits if it has each light's words, and every relay keeps the rules. A misted tent may have
// said anything at all, and the starter's words needn't all be dull.
pub spec fn Answer.fits(self, rumor: Rumor) -> Bool {
  @tellers.size == @words.size == @times.size == rumor.tents.size
    and @start < rumor.tents.size
    and (every i, tent in rumor.tents { tent.is_misted or @words[i] == tent.message })
    and every i, teller in @tellers {
      i == @start
        or (teller < @tellers.size
          and @times[teller] < @times[i]
          and is_clear(rumor.crags, rumor.tents[teller].site, rumor.tents[i].site)
          and can_relay(@words[teller], @words[i]))
    }
}

// The truth fits in mist too.
pub proof fn the_truth_fits(rumor: Rumor, answer: Answer) {
  require answer.start == 0 and answer.tellers == rumor.tellers
  require answer.words.size == answer.times.size == rumor.tents.size
  require every i, tent in rumor.tents { answer.words[i] == tent.message and answer.times[i] == i }
  claim answer.fits(rumor)
}

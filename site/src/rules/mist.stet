// Whether the player can work out what the misted tents said.
import ./message { Word, can_relay, differences }
import ./one_answer { Answer, has_one_answer }
import ./rumor { Rumor, could_tell }
import ./sight { can_see, is_clear }

part proofs/mist

// Whether an answer that fits has to have this tent's true words, and each of those is in a light.
spec fn is_settled(rumor: Rumor, position: Size) -> Bool {
  (every answer: Answer {
    if answer.fits(rumor) { answer.words[position] == rumor.tents[position].message }
  }) and can_be_read(rumor, rumor.tents[position].message)
}

pub spec fn can_be_read(rumor: Rumor, words: [Word]) -> Bool {
  every place, word in words {
    any tent in rumor.tents { not tent.is_misted and tent.message.get(place) == word }
  }
}

// She can work out a tent's words if two others must have heard from it, and each changed a
// different word. Each still has the word that the other changed, and they agree on the rest. From
// then on that tent is as good as read, which may give away another.
//
// This turns down some valleys that do have one answer, but only ones that take other reasoning.
pub fn is_solvable(rumor: Rumor) -> Bool {
  claim if result {
    every position in 0..rumor.tents.size { is_settled(rumor, position) }
  }

  var unknown = rumor.tents.map(tent => tent.is_misted)
  while next_given_away(rumor, unknown) is some(position) {
    // Every tent that's no longer unknown has its true words in any answer that fits.
    invariant knows_the_rest(rumor, unknown)

    unknown[position] = false
  }

  not unknown.has(true)
}

// `unknown` says for each tent whether she has yet to work out its words.
fn next_given_away(rumor: Rumor, unknown: [Bool]) -> Size? {
  proved require knows_the_rest(rumor, unknown)
  claim if result is some(found) { found < unknown.size and is_settled(rumor, found) }

  for teller in 0..rumor.tents.size {
    if not unknown[teller] { continue }
    for first in 0..rumor.tents.size {
      for second in 0..first {
        if give_away(rumor, unknown, teller, first, second) {
          proof two_listeners_settle_it(rumor, unknown, teller, first, second)
          return teller
        }
      }
    }
  }

  none
}

fn give_away(rumor: Rumor, unknown: [Bool], teller: Size, first: Size, second: Size) -> Bool {
  require unknown.size == rumor.tents.size and max(teller, max(first, second)) < unknown.size

  (said, one, other) =
    (rumor.tents[teller].message, rumor.tents[first].message, rumor.tents[second].message)
  can_relay(said, one)
    and can_relay(said, other)
    and differences(one, other).size == 2
    and has_no_other_teller(rumor, unknown, teller, first)
    and has_no_other_teller(rumor, unknown, teller, second)
}

// A tent whose words are unknown might have told anyone that it can see.
fn has_no_other_teller(rumor: Rumor, unknown: [Bool], teller: Size, listener: Size) -> Bool {
  require unknown.size == rumor.tents.size and listener < unknown.size
  claim if result { only_one_could_tell(rumor, unknown, teller, listener) }

  if unknown[listener] { return false }
  for position, rival in rumor.tents {
    if position == teller or position == listener { continue }
    might_have = if unknown[position] {
      can_see(rumor.crags, rival.site, rumor.tents[listener].site)
    } else {
      could_tell(rumor.crags, rival, rumor.tents[listener])
    }

    if might_have { return false }
  }

  true
}

// Nothing but the truth fits a solvable night, in its arrows or its words, and each of its words
// can be read in some light.
pub proof fn mist_leaves_one_answer(rumor: Rumor, answer: Answer) {
  require is_solvable(rumor) and answer.fits(rumor)
  claim every i, tent in rumor.tents {
    answer.words[i] == tent.message and can_be_read(rumor, tent.message)
  }

  claim answer.start == 0
  claim every i in 1..rumor.tents.size { answer.tellers[i] == rumor.tellers[i] }

  // With the words settled, it's a night like any other.
  prove every i, tent in rumor.tents { is_settled(rumor, i) and answer.words[i] == tent.message }
  prove every i in 1..rumor.tents.size {
    answer.start == 0 and answer.tellers[i] == rumor.tellers[i]
  } by {
    has_one_answer(rumor, answer.start, answer.tellers, i)
  }
}

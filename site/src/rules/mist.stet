// Whether the player can work out what the misted tents said.
import ./message { can_relay, differences }
import ./rumor { Rumor, could_tell }
import ./sight { can_see }

// She can work out a tent's words if two others must have heard from it, and each changed a
// different word. Each still has the word that the other changed, and they agree on the rest. From
// then on that tent is as good as read, which may give away another.
//
// This turns down some valleys that do have one answer, but only ones that take other reasoning.
pub fn is_solvable(rumor: Rumor) -> Bool {
  var unknown = rumor.tents.map(tent => tent.is_misted)
  while next_given_away(rumor, unknown) is some(position) { unknown[position] = false }

  not unknown.has(true)
}

// `unknown` says for each tent whether she has yet to work out its words.
fn next_given_away(rumor: Rumor, unknown: [Bool]) -> Size? {
  for teller in 0..rumor.tents.size {
    if not unknown[teller] { continue }
    for first in 0..rumor.tents.size {
      for second in 0..first {
        if give_away(rumor, unknown, teller, first, second) { return teller }
      }
    }
  }

  none
}

fn give_away(rumor: Rumor, unknown: [Bool], teller: Size, first: Size, second: Size) -> Bool {
  (said, one, other) =
    (rumor.tents[teller].message, rumor.tents[first].message, rumor.tents[second].message)
  can_relay(said, one)
    and can_relay(said, other)
    and differences(one, other).size == 2
    and has_no_other_teller(rumor, unknown, teller, first)
    and has_no_other_teller(rumor, unknown, teller, second)
}

// A tent whose words are unknown might have told anyone that it can see.
fn has_no_other_teller(rumor: Rumor, unknown: [Bool], teller: Size, listener: Size) -> Bool {
  if unknown[listener] { return false }
  for position, rival in rumor.tents {
    if position == teller or position == listener { continue }
    might_have = if unknown[position] {
      can_see(rumor.crags, rival.place, rumor.tents[listener].place)
    } else {
      could_tell(rumor.crags, rival, rumor.tents[listener])
    }

    if might_have { return false }
  }

  true
}

// A slow search for a valley's answers, from the ticket's words. It goes by the bare texts, so it
// doesn't know where a word was dropped, and a misted tent may have said words that no light shows.
import ./rumor { Rumor }
import ./sight { can_see }

// As in samples.tests, "!" marks a wild word.
type Said = List<Text>

fn is_wild(word: Str) -> Bool { word.ends_with("!") }

fn is_relay(heard: [Text], repeated: [Text]) -> Bool {
  var at = 0
  while at < heard.size and at < repeated.size and heard[at] == repeated[at] { at += 1 }

  if at == heard.size { return repeated.size == at }
  not is_wild(heard[at])
    and (heard[at + 1..] == repeated[at..]
      or (at < repeated.size and is_wild(repeated[at]) and heard[at + 1..] == repeated[at + 1..]))
}

// All that a tent might have heard or passed on, if it said this.
fn one_relay_from(said: Said, vocabulary: [Text]) -> List<Said> {
  var found = [said].map(it => it)
  for at in 0..=said.size {
    for word in vocabulary {
      if said.size < 6 { found.push(said[..at] + [word] + said[at..]) }
      if at < said.size { found.push(said[..at] + [word] + said[at + 1..]) }
    }

    if at < said.size { found.push(said[..at] + said[at + 1..]) }
  }

  found.filter(other => is_relay(said, other) or is_relay(other, said))
}

// Each answer has an entry for every arrow and every misted tent, in alphabetical order. There may
// be one misted tent, or two.
pub fn answers(truth: Rumor) -> List<Text> {
  tents = truth.tents.sorted_by(tent => Int(tent.name))
  all = List.filled_by(tents.size, i => i)
  sees = tents.map(a => tents.map(b => can_see(truth.crags, a.site, b.site)))
  (lit, misted) = (all.filter(i => not tents[i].is_misted), all.filter(i => tents[i].is_misted))
  var texts = tents.map(tent => if tent.is_misted { Said() } else { as_read(tent) })
  var vocabulary = Set.of(texts.flat_map(text => text))
  vocabulary.add("UNSEEN")
  vocabulary.add("UNSEEN!")
  words = vocabulary.keys()

  // A misted tent is joined to a light, or else to the other misted tent, which then is.
  near = misted.map(tent => {
    Set.of(lit.filter(i => sees[tent][i]).flat_map(i => one_relay_from(texts[i], words))).keys()
  })

  // All the lights that no light could have told heard it from the mist, unless one started it.
  orphans =
    lit.filter(i => lit.all(j => j == i or not sees[j][i] or not is_relay(texts[j], texts[i])))
  var guesses = Set<List<Said>>()
  if misted.size == 1 {
    for said in near[0] { guesses.add([said]) }
  } else {
    for (one, other) in [(0, 1), (1, 0)] {
      for said in near[one] {
        left = orphans.filter(i => not sees[misted[one]][i] or not is_relay(said, texts[i]))

        // One of the two has to account for half of those, and here it's `one` that's taken to.
        if 2 * (orphans.size - left.size) < orphans.size - 1 { continue }
        for second in near[other] + one_relay_from(said, words) {
          if left.count(i => not is_relay(second, texts[i])) > 1 { continue }
          guesses.add(if one == 0 { [said, second] } else { [second, said] })
        }
      }
    }
  }

  var found = List<Text>()
  for guess in guesses {
    for i, tent in misted { texts[tent] = guess[i] }

    choices = all.map(i => all.filter(j => j != i and sees[j][i] and is_relay(texts[j], texts[i])))
    for tellers in trees(choices) {
      arrows = all.filter_map(i => "{tents[try tellers[i]].name.title()}>{tents[i].name.title()}")
      spoken = misted.map(i => "{tents[i].name.title()}: {texts[i].join(" ")}")
      found.push((arrows + spoken).join(", "))
    }
  }

  found
}

fn as_read(tent: rumor.Tent) -> Said {
  tent.message.filter_map(word => match word {
    :plain(text) => some(Text(text))
    :wild(text) => some("{text}!")
    :dropped => none
  })
}

// Every way to give each tent but one a teller from among its choices, with no circle.
fn trees(choices: [List<Int>]) -> List<List<Int?>> {
  if choices.count(tellers => tellers.is_empty()) > 1 { return [] }
  var found = List<List<Int?>>()
  for start in 0..choices.size {
    var partial: List<List<Int?>> = [[]]
    for tent, tellers in choices {
      options: List<Int?> = if tent == start { [none] } else { tellers.map(it => some(it)) }
      partial = partial.flat_map(so_far => options.map(teller => so_far + [teller]))
    }

    found.append(partial.filter(has_no_circle))
  }

  found
}

fn has_no_circle(tellers: List<Int?>) -> Bool {
  var reached = tellers
  for _ in tellers { reached = reached.map(tent => tellers[try tent]) }

  reached.all(tent => tent is none)
}

// Why two listeners who changed different words leave no doubt about their teller's.
part of mist

spec fn knows_the_rest(rumor: Rumor, unknown: [Bool]) -> Bool {
  unknown.size == rumor.tents.size
    and every position in 0..unknown.size { unknown[position] or is_settled(rumor, position) }
}

spec fn only_one_could_tell(rumor: Rumor, unknown: [Bool], teller: Size, listener: Size) -> Bool {
  not unknown[listener] and every position, rival in rumor.tents {
    position == teller
      or position == listener
      or not is_clear(rumor.crags, rival.site, rumor.tents[listener].site)
      or (not unknown[position] and not can_relay(rival.message, rumor.tents[listener].message))
  }
}

// Whether `one` and `other` are `said` with a change at two different places.
spec fn part_ways(said: [Word], one: [Word], other: [Word], here: Int, there: Int) -> Bool {
  said.size == one.size == other.size
    and 0 <= here < said.size
    and 0 <= there < said.size
    and here != there
    and said[here] is :plain(_)
    and said[there] is :plain(_)
    and one[here] is not :plain(_)
    and other[there] is not :plain(_)
    and every place in 0..said.size {
      (place == here or one[place] == said[place])
        and (place == there or other[place] == said[place])
    }
}

// A word that the starter had swapped or dropped would be in every tent's version.
proof fn all_inherit(rumor: Rumor, answer: Answer, position: Size, place: Size) {
  require answer.fits(rumor) and position < rumor.tents.size
  require place < answer.words[answer.start].size
  require answer.words[answer.start][place] is not :plain(_)
  claim answer.words[position].get(place) == answer.words[answer.start][place]
  decreases answer.times[position]

  if position != answer.start { all_inherit(rumor, answer, answer.tellers[position], place) }
}

// The listener didn't start it, since `witness` has a dull word that it lacks.
proof fn must_have_told(
  rumor: Rumor,
  unknown: [Bool],
  answer: Answer,
  teller: Size,
  listener: Size,
  witness: Size,
  place: Size,
) {
  require knows_the_rest(rumor, unknown) and answer.fits(rumor)
  require teller < unknown.size and listener < unknown.size and witness < unknown.size
  require only_one_could_tell(rumor, unknown, teller, listener) and not unknown[witness]
  require place < rumor.tents[listener].message.size == rumor.tents[witness].message.size
  require rumor.tents[listener].message[place] is not :plain(_)
  require rumor.tents[witness].message[place] is :plain(_)
  claim can_relay(answer.words[teller], rumor.tents[listener].message)

  if answer.start == listener { all_inherit(rumor, answer, witness, place) }
  prove unknown[answer.tellers[listener]] or is_settled(rumor, answer.tellers[listener])
}

proof fn each_changed_one(said: [Word], one: [Word], other: [Word], a: Int, b: Int) {
  require can_relay(said, one) and can_relay(said, other)
  require 0 <= a < b < said.size and one[a] != other[a] and one[b] != other[b]
  claim if one[a] != said[a] {
    part_ways(said, one, other, a, b)
  } else {
    part_ways(said, one, other, b, a)
  }
}

proof fn two_listeners_settle_it(
  rumor: Rumor,
  unknown: [Bool],
  teller: Size,
  first: Size,
  second: Size,
) {
  require knows_the_rest(rumor, unknown)
  require teller < unknown.size and first < unknown.size and second < unknown.size
  require give_away(rumor, unknown, teller, first, second)
  claim is_settled(rumor, teller)

  spec said = rumor.tents[teller].message
  spec one = rumor.tents[first].message
  spec other = rumor.tents[second].message
  spec a = differences(one, other)[0]
  spec b = differences(one, other)[1]
  each_changed_one(said, one, other, a, b)
  spec here = if one[a] != said[a] { a } else { b }
  spec there = if one[a] != said[a] { b } else { a }
  prove part_ways(said, one, other, here, there)

  // In any answer it told both, and only its true words are one change from each.
  prove every answer: Answer {
    if answer.fits(rumor) { answer.words[teller] == said }
  } by {
    if answer.fits(rumor) {
      must_have_told(rumor, unknown, answer, teller, first, second, here)
      must_have_told(rumor, unknown, answer, teller, second, first, there)
    }
  }

  prove can_be_read(rumor, one) and can_be_read(rumor, other)
}

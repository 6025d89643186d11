test "every night can be made, with its tents named from west to east and apart from each other" {
  night = each(1..=last_night)
  made = rumor_for(night)
  tents = made.tents.sorted_by(tent => (tent.place.x, Int(tent.name)))
  expect tents.map(tent => tent.name) == Name.all[..tent_count(night)]
  expect made.origin().message.all(word => word is :plain(_))
  for tent in tents {
    expect can_see(made.crags, tent.place, tent.place)
    expect tents.all(other => other == tent or tent.place.is_beyond(170, other.place))
  }
}

test "after the first night, the words alone allow a wrong answer, so the ridges matter" {
  made = rumor_for(each(2..=last_night))
  var is_misleading = false
  for listener in 1..made.tents.size {
    for other in 0..made.tents.size {
      is_downstream = made.trail(other).has(made.tents[listener])
      if other != made.tellers[listener]
          and not is_downstream
          and can_relay(made.tents[other].message, made.tents[listener].message) {
        is_misleading = true
      }
    }
  }

  expect is_misleading
}

// The proof that a night has one answer supposes this.
test "a word that's dull on one night is never wild, on that night or another" {
  tents = List.filled_by(last_night, i => rumor_for(i + 1)).flat_map(made => made.tents)
  words = Set.of(tents.flat_map(tent => tent.message))
  for word in words {
    if word is :plain(text) { expect not words.has(:wild(text)) }
  }
}

// Saved notes refer to a night by its number. If this has to change, so does the key that game.stet
// saves under.
test "the nights stay the same from one build to the next" {
  tents = List.filled_by(last_night, i => rumor_for(i + 1)).flat_map(made => made.tents)
  expect tents.sum(tent => tent.place.x * message.spell(tent.message).size) == 5_846_835
}

// A save also holds who told whom, which that sum wouldn't notice a change to.
test "each night keeps its ridges, its words and its answer" {
  var text = ""
  for night in 1..=last_night {
    made = rumor_for(night)
    for corner in made.crags.flat_map(crag => [crag.left, crag.peak, crag.right]) {
      text.add("{corner.x} {corner.y},")
    }

    for i, tent in made.tents {
      text.add(
        "{made.tellers[i]} {tent.name.name} {tent.place.x} {tent.place.y} {message.spell(tent.message)},"
      )
    }
  }

  var checksum = 0
  for byte in text.bytes { checksum = (checksum * 257 + byte) % 1_000_000_007 }

  expect checksum == 52338149
}

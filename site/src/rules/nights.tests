import ./answers { answers }
import ./sight { Crag, Point }

test "every night can be made, with its tents named from west to east and apart from each other" {
  night = each(1..=last_night)
  made = rumor_for(night)
  tents = made.tents.sorted_by(tent => (tent.site.x, Int(tent.name)))
  expect tents.map(tent => tent.name) == Name.all[..tent_count(night)]
  expect made.origin().message.all(word => word is :plain(_))
  for tent in tents {
    expect can_see(made.crags, tent.site, tent.site)
    expect tents.all(other => other == tent or tent.site.is_beyond(170, other.site))
  }
}

test "after the first night, the words alone allow a wrong answer, so the ridges matter" {
  made = rumor_for(each(2..=last_night))
  var is_misleading = false
  for listener in 1..made.tents.size {
    for other in 0..made.tents.size {
      is_downstream = made.trail(other).has(made.tents[listener])
      if other != made.tellers[listener]
          and not is_downstream
          and can_relay(made.tents[other].message, made.tents[listener].message) {
        is_misleading = true
      }
    }
  }

  expect is_misleading
}

// The proof that a night has one answer supposes this.
test "a word that's dull on one night is never wild, on that night or another" {
  tents = List.filled_by(last_night, i => rumor_for(i + 1)).flat_map(made => made.tents)
  words = Set.of(tents.flat_map(tent => tent.message))
  for word in words {
    if word is :plain(text) { expect not words.has(:wild(text)) }
  }
}

// Saved notes refer to a night by its number. If this has to change, so does the key that game.stet
// saves under.
test "the nights stay the same from one build to the next" {
  tents = List.filled_by(24, i => rumor_for(i + 1)).flat_map(made => made.tents)
  expect tents.sum(tent => tent.site.x * message.spell(tent.message).size) == 5_846_835
}

// A save also holds who told whom, which that sum wouldn't notice a change to.
test "each night keeps its ridges, its words and its answer" {
  (first, last, expected) = each((1, 24, 52338149), (25, 36, 471244726))
  var text = ""
  for night in first..=last {
    made = rumor_for(night)
    for corner in made.crags.flat_map(crag => [crag.left, crag.peak, crag.right]) {
      text.add("{corner.x} {corner.y},")
    }

    for i, tent in made.tents {
      text.add(
        "{made.tellers[i]} {tent.name.name} {tent.site.x} {tent.site.y} {message.spell(tent.message)},"
      )
      if tent.is_misted { text.add("misted,") }
    }
  }

  var checksum = 0
  for byte in text.bytes { checksum = (checksum * 257 + byte) % 1_000_000_007 }

  expect checksum == expected
}

fn misted_on(night: Night) -> List<Tent> { rumor_for(night).tents.filter(tent => tent.is_misted) }

test "mist comes on night 25, over one tent and later two" {
  night = each(1..=36)
  expect misted_on(night).size == Int(night >= 25) + Int(night >= 31)
}

test "night 25 has five tents, and the starter is misted on four to eight of the later nights" {
  expect rumor_for(25).tents.size == 5 and not rumor_for(25).origin().is_misted
  expect 4 <= List.filled_by(12, i => rumor_for(25 + i)).count(made => made.origin().is_misted) <= 8
}

test "each night of mist has a new story" {
  firsts = List.filled_by(36, i => rumor_for(i + 1).origin().message)
  for story in firsts[24..] {
    expect story.size == 6 and firsts.count(other => other == story) == 1
  }
}

test "a slow search of the bare texts finds just one answer to each night" {
  set_time_limit(120s)
  expect answers(rumor_for(each(25..=last_night))).size == 1
}

fn distance_to_rock(crag: Crag, from: Point, to: Point) -> F64 {
  edges = [(crag.left, crag.peak), (crag.peak, crag.right), (crag.right, crag.left)]
  var least = 9999.0
  for (a, b) in edges {
    for step in 0..=100 {
      least = min(least, distance_to_beam(spot_along(a, b, F64(step) / 100.0), from, to))
    }
  }

  least
}

fn spot_along(a: Point, b: Point, share: F64) -> (F64, F64) {
  (F64(a.x) + F64(b.x - a.x) * share, F64(a.y) + F64(b.y - a.y) * share)
}

fn distance_to_beam(spot: (F64, F64), from: Point, to: Point) -> F64 {
  (across, down) = (F64(to.x - from.x), F64(to.y - from.y))
  along = (spot.0 - F64(from.x)) * across + (spot.1 - F64(from.y)) * down
  (x, y) = spot_along(from, to, (along / (across * across + down * down)).clamp(0.0, 1.0))
  (spot.0 - x).hypot(spot.1 - y)
}

// On a phone's map, that's over six pixels.
test "on a night of mist, each true relay clears the rock by 25 units" {
  made = rumor_for(each(25..=last_night))
  for i in 1..made.tents.size {
    (from, to) = (made.tents[made.tellers[i]].site, made.tents[i].site)
    expect made.crags.all(crag => distance_to_rock(crag, from, to) >= 25.0)
  }
}

import ./samples { small_rumor, tent }

expect Name.juniper.title() == "Juniper"
expect Name.all.sorted_by(it => it.alphabetical_order()) == Name.all.sorted_by(it => it.title())
expect small_rumor().trail(3).map(it => it.name) == [:acorn, :birch, :dipper]

fn accepts(teller: Size, listener: Tent) -> Bool {
  var rumor = small_rumor()
  rumor.relay(teller, listener)
}

test "a message can't pass through a ridge" {
  expect accepts(2, tent(:elk, 10, 100, "FORTY! - MICE"))
  expect not accepts(2, tent(:elk, 90, 100, "FORTY! - MICE"))
}

test "a relay can't change two words" {
  expect not accepts(2, tent(:elk, 10, 100, "FORTY! - GHOSTS!"))
}

test "a tent that two others could have told is refused, unless a ridge hides one of them" {
  expect not accepts(2, tent(:elk, 10, 100, "TWO - MICE"))
  expect accepts(2, tent(:elk, 35, 113, "TWO - MICE"))
}

test "a tent is refused where it could be mistaken for Dipper's teller" {
  expect not accepts(2, tent(:elk, 50, 130, "TWO - MICE"))
}

test "an exact copy of the first message is refused, since either tent could have started it" {
  var rumor = Rumor([], tent(:acorn, 0, 0, "TWO MICE"))
  expect not rumor.relay(0, tent(:birch, 9, 9, "TWO MICE"))
}

test "no two tents share a name" {
  expect not accepts(2, tent(:birch, 10, 100, "FORTY! - MICE"))
}

test "a rumor is unfair if the place of a dropped word is all that rules out a teller" {
  var rumor = Rumor([], tent(:acorn, 0, 0, "TWO DAMP MICE"))
  expect rumor.relay(0, tent(:birch, 9, 0, "TWO - MICE"))
  expect rumor.relay(0, tent(:cedar, 0, 9, "TWO GIANT! MICE"))
  expect rumor.is_fair()

  // Dipper blinks GIANT MICE, which also reads as Birch's TWO MICE with one word swapped.
  expect rumor.relay(2, tent(:dipper, 9, 9, "- GIANT! MICE"))
  expect not rumor.is_fair()
}

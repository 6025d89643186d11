import ./samples { small_rumor, words }

fn drawn(pairs: [(Name, Name)]) -> Arrows {
  var arrows = Arrows()
  for (teller, listener) in pairs { expect arrows.draw(teller, listener) }

  arrows
}

test "only the whole true tree is right" {
  expect is_right(small_rumor(), drawn([(:acorn, :birch), (:acorn, :cedar), (:birch, :dipper)]))
  expect not is_right(small_rumor(), drawn([(:acorn, :birch), (:acorn, :cedar)]))
}

test "a backward arrow is wrong, and a missing one isn't" {
  wrong = wrong_arrows(small_rumor(), drawn([(:birch, :acorn), (:birch, :dipper)]))
  expect wrong.map(((teller, listener)) => (teller.name, listener.name)) == [(:birch, :acorn)]
}

test "a hint takes a wrong arrow before a missing one" {
  expect hint(small_rumor(), drawn([(:birch, :dipper)])) == "Acorn told Cedar."
  expect hint(small_rumor(), drawn([(:cedar, :dipper)]))
    == "Cedar didn't tell Dipper. The words fit, but a ridge is in the way."
}

test "an objection names the rule that's broken" {
  (heard, repeated, reason) = each(
    ("TWO MICE", "- YETIS!", "They differ in 2 words"),
    ("- MICE", "TWO MICE", "never adds a word, so TWO"),
    ("TWO YETIS!", "TWO MICE", "YETIS wouldn't turn into MICE"),
    ("TWO YETIS!", "TWO TROLLS!", "YETIS had been swapped in"),
    ("FORTY! MICE", "- MICE", "FORTY had been swapped in"),
    ("- MICE", "- MICE", "Their words match"),
  )
  expect objection(words(heard), words(repeated)).contains(reason)
}

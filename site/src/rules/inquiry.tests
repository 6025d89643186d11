import ./samples { dipper_in_mist, small_rumor, words }

test "checking the same tree again costs nothing, and the last star is never lost" {
  var inquiry = Inquiry()
  for _ in 0..2 {
    expect inquiry.draw(:birch, :acorn)
    inquiry.check(small_rumor())
  }

  expect inquiry.stars == 2
  expect inquiry.draw(:birch, :dipper)
  inquiry.check(small_rumor())
  expect inquiry.stars == 1
  inquiry.take_hint(small_rumor())
  expect inquiry.stars == 1 and not inquiry.is_solved
}

test "a solved night can't be spoiled" {
  var inquiry = Inquiry()
  expect inquiry.draw(:acorn, :birch)
  expect inquiry.draw(:acorn, :cedar)
  expect inquiry.draw(:birch, :dipper)
  inquiry.check(small_rumor())
  solved = copy inquiry
  expect inquiry.draw(:birch, :acorn)
  inquiry.take_hint(small_rumor())
  expect inquiry == solved and inquiry.is_solved and inquiry.stars == 3
}

fn draw_true_arrows(edit inquiry: Inquiry) {
  expect inquiry.draw(:cedar, :dipper)
  expect inquiry.draw(:dipper, :acorn) and inquiry.draw(:dipper, :birch)
}

fn fill_in(edit inquiry: Inquiry, text: Str) {
  for place, word in words(text) { inquiry.guess(:dipper, place, word) }
}

// The verdict and the hint that are showing.
fn remarks(inquiry: Inquiry) -> List<Text> {
  var said = List<Text>()
  if inquiry.is_checked { said.push(verdict.complaint(dipper_in_mist(), inquiry.tree)) }
  if inquiry.hint is some(hint) { said.push(hint.sentence(dipper_in_mist())) }
  said
}

test "her words are part of the tree that's checked and paid for" {
  var inquiry = Inquiry()
  draw_true_arrows(edit inquiry)
  fill_in(edit inquiry, "TWO DAMP MICE FOUND OUR TOAST")
  inquiry.check(dipper_in_mist())
  expect remarks(inquiry) == ["Not quite: 1 word is wrong."] and inquiry.stars == 2
  inquiry.guess(:dipper, 4, Word.wild("PIRATE"))
  expect remarks(inquiry) == []
  inquiry.guess(:dipper, 4, Word.plain("OUR"))
  inquiry.check(dipper_in_mist())
  expect remarks(inquiry) == ["Not quite: 1 word is wrong."] and inquiry.stars == 2
  expect inquiry.draw(:acorn, :birch)
  inquiry.guess(:dipper, 0, Word.dropped)
  inquiry.check(dipper_in_mist())
  expect remarks(inquiry) == ["Not quite: 1 arrow and 2 words are wrong."] and inquiry.stars == 1
}

test "a hint gives no reason about a misted tent, and a word's hint stays until she chooses it" {
  var inquiry = Inquiry()
  expect inquiry.draw(:acorn, :dipper)
  inquiry.take_hint(dipper_in_mist())
  expect remarks(inquiry) == ["Acorn didn't tell Dipper."] and inquiry.stars == 2
  draw_true_arrows(edit inquiry)
  fill_in(edit inquiry, "TWO DAMP MICE FOUND")
  inquiry.take_hint(dipper_in_mist())
  expect remarks(inquiry) == ["Dipper has PIRATE in place 5."] and inquiry.stars == 1
  inquiry.guess(:dipper, 4, Word.plain("OUR"))
  expect remarks(inquiry) == ["Dipper has PIRATE in place 5."]
  inquiry.guess(:dipper, 4, Word.wild("PIRATE"))
  expect remarks(inquiry) == []
}

test "a tree looks right only with its words, and they're fixed once it's solved" {
  var inquiry = Inquiry()
  draw_true_arrows(edit inquiry)
  fill_in(edit inquiry, "TWO DAMP MICE FOUND PIRATE! TOAST")
  inquiry.take_hint(dipper_in_mist())
  expect remarks(inquiry) == ["Your tree looks right. Go ahead and check it."]
  inquiry.guess(:dipper, 5, none)
  expect remarks(inquiry) == []
  inquiry.check(dipper_in_mist())
  expect not inquiry.is_solved
  inquiry.guess(:dipper, 5, Word.plain("TOAST"))
  inquiry.check(dipper_in_mist())
  solved = copy inquiry
  inquiry.guess(:dipper, 5, each(none, some(Word.dropped)))
  expect inquiry == solved and inquiry.is_solved
}

import ./samples { small_rumor }

test "checking the same tree again costs nothing, and the last star is never lost" {
  var inquiry = Inquiry()
  for _ in 0..2 {
    expect inquiry.draw(:birch, :acorn)
    inquiry.check(small_rumor())
  }

  expect inquiry.stars == 2
  expect inquiry.draw(:birch, :dipper)
  inquiry.check(small_rumor())
  expect inquiry.stars == 1
  inquiry.take_hint(small_rumor())
  expect inquiry.stars == 1 and not inquiry.is_solved
}

test "a solved night can't be spoiled" {
  var inquiry = Inquiry()
  expect inquiry.draw(:acorn, :birch)
  expect inquiry.draw(:acorn, :cedar)
  expect inquiry.draw(:birch, :dipper)
  inquiry.check(small_rumor())
  solved = copy inquiry
  expect inquiry.draw(:birch, :acorn)
  inquiry.take_hint(small_rumor())
  expect inquiry == solved and inquiry.is_solved and inquiry.stars == 3
}

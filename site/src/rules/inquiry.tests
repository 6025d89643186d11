import ./samples { small_rumor }

fn draw(edit inquiry: Inquiry, teller: Name, listener: Name) {
  var arrows = copy inquiry.arrows
  expect arrows.draw(teller, listener)
  inquiry.redraw(arrows)
}

test "asking again costs nothing until the tree changes, and the last star is never lost" {
  var inquiry = Inquiry()
  for _ in 0..2 {
    draw(edit inquiry, :birch, :acorn)
    inquiry.check(small_rumor())
  }

  expect inquiry.stars == 2
  draw(edit inquiry, :birch, :dipper)
  inquiry.check(small_rumor())
  expect inquiry.stars == 1
  inquiry.take_hint()
  expect inquiry.stars == 1 and not inquiry.is_solved
}

test "a solved night can't be spoiled" {
  var inquiry = Inquiry()
  draw(edit inquiry, :acorn, :birch)
  draw(edit inquiry, :acorn, :cedar)
  draw(edit inquiry, :birch, :dipper)
  inquiry.check(small_rumor())
  solved = copy inquiry
  draw(edit inquiry, :birch, :acorn)
  inquiry.take_hint()
  expect inquiry == solved and inquiry.is_solved and inquiry.stars == 3
}

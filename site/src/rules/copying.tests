// These play night 1 with Dipper misted, who says TWO DAMP MICE FOUND PIRATE TOAST.
import ./guessing
import ./samples { dipper_in_mist, words }

const cedars = "TWO DAMP MICE FOUND OUR TOAST"
const birchs = "- DAMP MICE FOUND PIRATE! TOAST"

fn with_true_arrows() -> Progress {
  var progress = Progress()
  expect progress.draw(1, :cedar, :dipper)
  expect progress.draw(1, :dipper, :acorn) and progress.draw(1, :dipper, :birch)
  progress
}

test "a copy replaces what was there, and a dropped word keeps its place" {
  var progress = Progress()
  copy_into_row(edit progress, 1, :acorn, words(cedars))
  copy_into_row(edit progress, 1, :dipper, words(cedars))
  copy_into_row(edit progress, 1, :dipper, words(birchs))
  expect guessing.version(progress.notes_on(1).tree, :dipper) == words(birchs)
  expect guessing.version(progress.notes_on(1).tree, :acorn) == words(cedars)
}

test "a verdict and a hint outlast a copy of the same words, but not one that uses the hint" {
  var progress = with_true_arrows()
  copy_into_row(edit progress, 1, :dipper, words(cedars))
  progress.check(1, dipper_in_mist())
  progress.take_hint(1, dipper_in_mist())
  copy_into_row(edit progress, 1, :dipper, words(cedars))
  expect progress.notes_on(1).is_checked
  expect progress.notes_on(1).hint == :has_word(:dipper, 4, :wild("PIRATE"))
  copy_into_row(edit progress, 1, :dipper, words(birchs))
  expect not progress.notes_on(1).is_checked and progress.notes_on(1).hint is none
}

test "a tree that was copied is the same one when it's put in by hand, in another order" {
  var progress = with_true_arrows()
  copy_into_row(edit progress, 1, :dipper, words(birchs))
  progress.check(1, dipper_in_mist())
  for place in 0..6 { progress.guess(1, :dipper, place, none) }

  for place, word in reverse words(birchs) { progress.guess(1, :dipper, place, word) }

  progress.check(1, dipper_in_mist())
  expect progress.notes_on(1).is_checked and progress.notes_on(1).stars == 2
}

test "a copy can't spoil a solved night" {
  var progress = with_true_arrows()
  copy_into_row(edit progress, 1, :dipper, words("TWO DAMP MICE FOUND PIRATE! TOAST"))
  progress.check(1, dipper_in_mist())
  solved = copy progress
  copy_into_row(edit progress, 1, :dipper, words(birchs))
  expect progress == solved and progress.notes_on(1).is_solved
}

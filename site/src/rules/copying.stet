// Filling a misted tent's places with a copy of another tent's words.
import ./message { Word }
import ./nights { Night }
import ./notes { Tree }
import ./progress { Progress }
import ./rumor { Name }

// A copy is a guess at each place in turn, so it does just what putting the words in by hand does.
pub fn copy_into_row(edit progress: Progress, night: Night, name: Name, words: [Word]) {
  spec earlier = (old progress).notes_on(night)
  claim earlier.is_solved or holds(progress.notes_on(night).tree, name, words)

  // It changes no other row's words, no arrow, no star and no other night.
  claim differs_only_in_row(progress.notes_on(night).tree, name, earlier.tree)
  claim progress.notes_on(night).stars == earlier.stars
  claim progress.differs_only_on(night, old progress)

  // If the places already hold those words, nothing changes, so a verdict or a hint stays.
  claim if holds(earlier.tree, name, words) { identical(progress.notes_on(night), earlier) }

  for place, word in words {
    invariant progress.notes_on(night).is_solved == earlier.is_solved
    invariant earlier.is_solved or holds(progress.notes_on(night).tree, name, words[..place])

    progress.guess(night, name, place, word)
  }
}

spec fn holds(tree: Tree, name: Name, words: [Word]) -> Bool {
  every place, word in words { tree.word_of(name, place) == word }
}

spec fn differs_only_in_row(tree: Tree, name: Name, earlier: Tree) -> Bool {
  identical(tree.tellers, earlier.tellers) and every other: Name {
    every place: Size {
      other == name or tree.word_of(other, place) == earlier.word_of(other, place)
    }
  }
}

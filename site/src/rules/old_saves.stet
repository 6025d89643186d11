// Brings one night's notes up to date, as they're read from one of the first saves. Those have no
// record of payments. They say that a hint is showing, by `is_hinted`, but not which.
//
// That flag is still a field of Inquiry, since saves would be written differently without it.
part of inquiry

// A verdict or a hint that's showing counts as paid for. Making a night is slow, so `truth` is only
// called to work out a hint.
pub fn catch_up(edit notes: Inquiry, truth: pure fn() -> Rumor) {
  // This is no move of hers, so the claims on Inquiry's methods don't cover it, and it has its own.
  claim identical(notes.letters, old notes.letters) and identical(notes.tree, old notes.tree)
  claim notes.stars == old notes.stars and notes.keeps_payments(old notes)
  claim notes.is_checked == old notes.is_checked and notes.is_solved == old notes.is_solved

  claim if notes.is_checked and not notes.is_solved { notes.paid_trees.has(notes.tree) }
  claim if old notes.is_hinted and not notes.is_solved {
    notes.hint is some(hint) and notes.paid_hints.has(hint)
  }

  if notes.is_solved { return }
  if notes.is_checked and not notes.paid_trees.has(notes.tree) { notes.paid_trees.push(notes.tree) }
  if notes.is_hinted {
    hint = verdict.hint(truth(), notes.tree)
    notes.hint = hint
    notes.paid_hints.push(hint)
    notes.is_hinted = false
  }
}

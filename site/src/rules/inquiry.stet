// How far the player has got with one night.
import json { Json }
import ./message { Word }
import ./notes { Letters, Tree }
import ./rumor { Name, Rumor }
import ./signal { Signal }
import ./verdict { Hint }

part old_saves

pub type Stars = Int where 1 <= it <= 3

pub type Inquiry {
  pub readonly letters: Letters = Letters(),
  pub readonly tree: Tree = Tree(),
  pub readonly stars: Stars = 3,
  // Whether the verdict on this tree is showing.
  pub readonly is_checked: Bool = false,
  pub readonly is_solved: Bool = false,
  // The hint that's showing.
  pub readonly hint: Hint? = none,
  pub readonly paid_hints: List<Hint> = [],
  pub readonly paid_trees: List<Tree> = [],
  // No rule uses this. It's for old_saves.stet.
  is_hinted: Bool = false,
}
  // Only watching changes her letters, and that loses none.
  claim every method except [watch] { identical(@letters, old @letters) }
  // Only a check solves a night, and then its tree and its stars are settled.
  claim every method except [check] { @is_solved == old @is_solved }
  claim every pub method { @keeps_solution(old self) }
  // A verdict never outlasts the tree that it was given on.
  claim every method except [check] {
    every truth: Rumor {
      if (old self).is_true_to(truth) { @is_true_to(truth) }
    }
  }
  claim every pub method except [draw, erase, guess] { identical(@tree, old @tree) }
  claim every pub method except [guess] { identical(@tree.words, old @tree.words) }
  claim every pub method except [check, take_hint] { @stars == old @stars }
  claim every pub method { @keeps_payments(old self) }
  claim every pub method except [take_hint] { @keeps_hint_until_used(old self) }
  // Nothing is free that she hasn't had.
  claim every pub method except [take_hint] { @paid_hints == old @paid_hints }
  claim every pub method except [check] { identical(@paid_trees, old @paid_trees) }

pub Inquiry is Json { tree as "arrows" }

pub fn Inquiry.new() -> Inquiry {
  claim not result.is_solved and result.stars == 3
  claim result.hint is none and result.paid_hints.is_empty() and result.paid_trees.is_empty()
  claim every truth: Rumor { result.is_true_to(truth) }

  Inquiry {}
}

pub spec fn Inquiry.keeps_solution(self, earlier: Inquiry) -> Bool {
  not earlier.is_solved
    or (@is_solved and identical(@tree, earlier.tree) and @stars == earlier.stars)
}

pub spec fn Inquiry.keeps_payments(self, earlier: Inquiry) -> Bool {
  (every hint in earlier.paid_hints { @paid_hints.has(hint) })
    and every tree in earlier.paid_trees { @paid_trees.has(tree) }
}

// A hint goes just when it's used, and none appears by itself.
pub spec fn Inquiry.keeps_hint_until_used(self, earlier: Inquiry) -> Bool {
  is_used = @tree != earlier.tree and match earlier.hint {
    some(:told(teller, listener)) => @tree.teller_of(listener) == teller
    some(:did_not_tell(teller, listener)) => @tree.teller_of(listener) != teller
    some(:has_word(name, place, word)) => @tree.word_of(name, place) == word
    else => true
  }

  @hint == if is_used { none } else { earlier.hint }
}

// Whether it counts as solved just if its tree has been checked, and is the right one.
pub spec fn Inquiry.is_true_to(self, truth: Rumor) -> Bool {
  @is_solved == (@is_checked and verdict.is_right(truth, @tree))
}

pub fn Inquiry.watch(edit self, name: Name, light: Signal, from: Size, until: Size) {
  claim @letters.keeps(old @letters) and @letters.has_seen(name, light, from, until)
  claim @letters.gained_only(old @letters, name, light, from, until)

  @letters.watch(name, light, from, until)
}

// Returns false if the arrow would close a circle.
pub fn Inquiry.draw(edit self, teller: Name, listener: Name) -> Bool {
  claim if result and not @is_solved { @tree.teller_of(listener) == teller }

  var tree = @tree
  if not tree.draw(teller, listener) { return false }
  @redraw(tree)
  true
}

pub fn Inquiry.erase(edit self, listener: Name) {
  claim @is_solved or @tree.teller_of(listener) is none

  var tree = @tree
  tree.erase(listener)
  @redraw(tree)
}

pub fn Inquiry.guess(edit self, name: Name, place: Size, word: Word?) {
  claim @is_solved or @tree.word_of(name, place) == word
  claim identical(@tree.tellers, old @tree.tellers)
  claim @changed_only_at(name, place, word, old self)

  var tree = @tree
  tree.guess(name, place, word)
  @redraw(tree)
}

// A guess leaves her other words alone, and does nothing at all if its word was there already.
pub spec fn Inquiry.changed_only_at(
  self,
  name: Name,
  place: Size,
  word: Word?,
  earlier: Inquiry,
) -> Bool {
  if earlier.tree.word_of(name, place) == word { return identical(self, earlier) }
  every other: Name {
    every at: Size {
      (other == name and at == place) or @tree.word_of(other, at) == earlier.tree.word_of(other, at)
    }
  }
}

// A tree that's been found right stays as it is.
fn Inquiry.redraw(edit self, take tree: Tree) {
  if @is_solved or tree == @tree { return }
  @tree = tree
  @is_checked = false
  if @hint is some(hint) and hint.is_used_in(@tree) { @hint = none }
}

pub fn Inquiry.check(edit self, truth: Rumor) {
  claim if @is_solved and not old @is_solved { verdict.is_right(truth, @tree) }

  // Nor is a right tree ever turned down.
  claim if (old self).is_true_to(truth) {
    @is_true_to(truth) and @is_solved == verdict.is_right(truth, @tree)
  }

  claim @was_charged_for_check(old self)

  if @is_solved { return }
  @is_checked = true
  @is_solved = verdict.is_right(truth, @tree)
  if @is_solved or @paid_trees.has(@tree) { return }
  @paid_trees.push(@tree)
  @lose_star()
}

// A wrong tree costs a star unless she has paid for it before, and then it's paid for.
pub spec fn Inquiry.was_charged_for_check(self, earlier: Inquiry) -> Bool {
  if @is_solved or earlier.paid_trees.has(@tree) {
    @stars == earlier.stars and identical(@paid_trees, earlier.paid_trees)
  } else {
    @stars == max(earlier.stars - 1, 1) and @paid_trees == earlier.paid_trees + [@tree]
  }
}

pub fn Inquiry.take_hint(edit self, truth: Rumor) {
  claim @was_charged_for_hint(old self)

  if @hint is not none or @is_solved { return }
  hint = verdict.hint(truth, @tree)
  @hint = hint
  if @paid_hints.has(hint) { return }
  @paid_hints.push(hint)
  @lose_star()
}

// The same goes for the hint that now shows. Asking does nothing if one was showing already.
pub spec fn Inquiry.was_charged_for_hint(self, earlier: Inquiry) -> Bool {
  if earlier.is_solved or earlier.hint is not none { return identical(self, earlier) }
  hint = @hint else return false
  if earlier.paid_hints.has(hint) {
    @stars == earlier.stars and @paid_hints == earlier.paid_hints
  } else {
    @stars == max(earlier.stars - 1, 1) and @paid_hints == earlier.paid_hints + [hint]
  }
}

fn Inquiry.lose_star(edit self) { @stars = max(@stars - 1, 1) }

// She has a tree turned down, makes any moves that keep her payments, and checks the same arrows
// and words.
pub proof fn a_tree_is_paid_for_once(
  before_first: Inquiry,
  first: Inquiry,
  before_second: Inquiry,
  second: Inquiry,
) {
  require first.was_charged_for_check(before_first) and not first.is_solved
  require before_second.keeps_payments(first) and second.was_charged_for_check(before_second)
  require every listener: Name {
    second.tree.teller_of(listener) == first.tree.teller_of(listener)
  }

  require every name: Name {
    every place: Size {
      second.tree.word_of(name, place) == first.tree.word_of(name, place)
    }
  }

  claim second.stars == before_second.stars

  // The order in which they were put in makes no difference.
  prove second.tree == first.tree
  prove first.paid_trees.has(first.tree)
  prove before_second.paid_trees.has(first.tree)
}

// She is given a hint, makes any moves that keep her payments, and is given the same one.
pub proof fn a_hint_is_paid_for_once(
  before_first: Inquiry,
  first: Inquiry,
  before_second: Inquiry,
  second: Inquiry,
) {
  require first.was_charged_for_hint(before_first) and first.hint != before_first.hint
  require before_second.keeps_payments(first) and second.was_charged_for_hint(before_second)
  require second.hint == first.hint
  claim second.stars == before_second.stars
}

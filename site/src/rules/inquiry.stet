// How far the player has got with one night.
import json { Json }
import ./notes { Arrows, Letters }
import ./rumor { Name, Rumor }
import ./signal { Signal }
import ./verdict

pub type Stars = Int where 1 <= it <= 3

pub type Inquiry {
  pub readonly letters: Letters = Letters(),
  pub readonly arrows: Arrows = Arrows(),
  pub readonly stars: Stars = 3,
  // These two last until an arrow changes, so that asking the same thing twice costs only one star.
  pub readonly is_checked: Bool = false,
  pub readonly is_hinted: Bool = false,
  pub readonly is_solved: Bool = false,
}
  // Only watching changes her letters, and that loses none.
  claim every method except [watch] { identical(@letters, old @letters) }
  // Only a check solves a night, and then its tree and its stars are settled.
  claim every method except [check] { @is_solved == old @is_solved }
  claim every pub method { @keeps_solution(old self) }
  // A verdict never outlasts the tree that it was given on.
  claim every method except [check] {
    every truth: Rumor {
      if (old self).is_true_to(truth) { @is_true_to(truth) }
    }
  }
  claim every pub method except [draw, erase] { identical(@arrows, old @arrows) }
  claim every pub method except [check, take_hint] { @stars == old @stars }
  // One star buys a hint for one tree, and no other.
  claim every pub method except [take_hint] {
    @is_hinted == (old @is_hinted and @arrows == old @arrows)
  }

pub Inquiry is Json

pub fn Inquiry.new() -> Inquiry {
  claim not result.is_solved and result.stars == 3
  claim every truth: Rumor { result.is_true_to(truth) }

  Inquiry {}
}

pub spec fn Inquiry.keeps_solution(self, earlier: Inquiry) -> Bool {
  not earlier.is_solved
    or (@is_solved and identical(@arrows, earlier.arrows) and @stars == earlier.stars)
}

// Whether it counts as solved just if its tree has been checked, and is the right one.
pub spec fn Inquiry.is_true_to(self, truth: Rumor) -> Bool {
  @is_solved == (@is_checked and verdict.is_right(truth, @arrows))
}

pub fn Inquiry.watch(edit self, name: Name, light: Signal, from: Size, until: Size) {
  claim @letters.keeps(old @letters) and @letters.has_seen(name, light, from, until)
  claim @letters.gained_only(old @letters, name, light, from, until)

  @letters.watch(name, light, from, until)
}

// Returns false if the arrow would close a circle.
pub fn Inquiry.draw(edit self, teller: Name, listener: Name) -> Bool {
  claim if result and not @is_solved { @arrows.teller_of(listener) == teller }

  var arrows = @arrows
  if not arrows.draw(teller, listener) { return false }
  @redraw(arrows)
  true
}

pub fn Inquiry.erase(edit self, listener: Name) {
  claim @is_solved or @arrows.teller_of(listener) is none

  var arrows = @arrows
  arrows.erase(listener)
  @redraw(arrows)
}

// A tree that's been found right stays as it is.
fn Inquiry.redraw(edit self, take arrows: Arrows) {
  if @is_solved or arrows == @arrows { return }
  @arrows = arrows
  @is_checked = false
  @is_hinted = false
}

pub fn Inquiry.check(edit self, truth: Rumor) {
  claim if @is_solved and not old @is_solved { verdict.is_right(truth, @arrows) }

  // Nor is a right tree ever turned down.
  claim if (old self).is_true_to(truth) {
    @is_true_to(truth) and @is_solved == verdict.is_right(truth, @arrows)
  }

  claim @stars == if @is_solved or old @is_checked { old @stars } else { max(old @stars - 1, 1) }

  if @is_checked or @is_solved { return }
  @is_checked = true
  @is_solved = verdict.is_right(truth, @arrows)
  if not @is_solved { @lose_star() }
}

pub fn Inquiry.take_hint(edit self) {
  claim @is_hinted or @is_solved
  claim @stars == if @is_solved or old @is_hinted { old @stars } else { max(old @stars - 1, 1) }

  if @is_hinted or @is_solved { return }
  @is_hinted = true
  @lose_star()
}

fn Inquiry.lose_star(edit self) { @stars = max(@stars - 1, 1) }

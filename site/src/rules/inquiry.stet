// How far the player has got with one night.
import json { Json }
import ./notes { Arrows, Letters }
import ./rumor { Name, Rumor }
import ./signal { Signal }
import ./verdict

pub type Stars = Int where 1 <= it <= 3

pub type Inquiry {
  pub readonly letters: Letters = Letters(),
  pub readonly arrows: Arrows = Arrows(),
  pub readonly stars: Stars = 3,
  // These two last until an arrow changes, so that asking the same thing twice costs only one star.
  pub readonly is_checked: Bool = false,
  pub readonly is_hinted: Bool = false,
  pub readonly is_solved: Bool = false,
}
  // Only watching changes her letters, and that loses none.
  claim every method except [watch] { identical(@letters, old @letters) }

pub Inquiry is Json

pub fn Inquiry.new() -> Inquiry { Inquiry {} }

pub fn Inquiry.watch(edit self, name: Name, light: Signal, from: Size, until: Size) {
  claim @letters.keeps(old @letters) and @letters.has_seen(name, light, from, until)

  @letters.watch(name, light, from, until)
}

// Returns false if the arrow would close a circle.
pub fn Inquiry.draw(edit self, teller: Name, listener: Name) -> Bool {
  var arrows = @arrows
  if not arrows.draw(teller, listener) { return false }
  @redraw(arrows)
  true
}

pub fn Inquiry.erase(edit self, listener: Name) {
  var arrows = @arrows
  arrows.erase(listener)
  @redraw(arrows)
}

// A tree that's been found right stays as it is.
fn Inquiry.redraw(edit self, take arrows: Arrows) {
  if @is_solved or arrows == @arrows { return }
  @arrows = arrows
  @is_checked = false
  @is_hinted = false
}

pub fn Inquiry.check(edit self, truth: Rumor) {
  if @is_checked { return }
  @is_checked = true
  @is_solved = verdict.is_right(truth, @arrows)
  if not @is_solved { @lose_star() }
}

pub fn Inquiry.take_hint(edit self) {
  if @is_hinted or @is_solved { return }
  @is_hinted = true
  @lose_star()
}

fn Inquiry.lose_star(edit self) { @stars = max(@stars - 1, 1) }

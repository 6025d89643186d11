// Drawing arrows in the notebook.
import widgets/toasts
import ./binoculars
import ./game
import ./rules/rumor { Name }
import ./rules/scene { SeenTent }

var chosen_name: Name? = none

// The tent that the others are being compared with, and that the next arrow will start from.
pub live chosen =
  game.tents.first_where(tent => tent.name == @chosen_name and not game.is_unread(tent))

pub fn put_down() { @chosen_name = none }

// Otherwise a tent that was chosen on one night would be chosen again as soon as it's read on the
// next.
task forget_choice {
  restart on game.night

  put_down()
}

// The same goes for starting over. A misted tent that's chosen before any light is read stays so.
task forget_choice_on_fresh_notes {
  run while game.lights_read == 0

  put_down()
}

// A light that hasn't been read has nothing to compare, so the binoculars turn to it instead.
pub fn choose(tent: SeenTent) {
  if not game.is_unread(tent) {
    @chosen_name = if @chosen == tent { none } else { tent.name }
  } else {
    put_down()
    binoculars.look_at(tent)
  }
}

pub fn choose_or_join(tent: SeenTent) {
  if @chosen is some(teller)
      and teller != tent
      and not game.is_unread(tent)
      and not game.is_solved {
    join(teller, tent)
  } else {
    choose(tent)
  }
}

pub fn join(teller: SeenTent, listener: SeenTent) {
  if not game.can_see(teller, listener) {
    refuse("A ridge stands between {teller.name.title()} and {listener.name.title()}.")
  } else if not game.draw(teller.name, listener.name) {
    refuse("That would send the rumor round in a circle.")
  }

  put_down()
}

// Only a toast with a button can be taken back. It goes when the next refusal stops this action.
action refuse(reason: Text) {
  restart if running

  _ = await toasts.show_with_button(reason, "OK", kind: :warning, duration: 5s)
}

// All that's saved: the night that the player is on, and her notes on each night.
import json { Json }
import ./inquiry { Inquiry }
import ./message { Word }
import ./nights { Night, last_night }
import ./rumor { Name, Rumor, Tent }
import ./signal { Signal, signal_for }
import ./verdict

pub type Progress {
  pub readonly latest_night: Night = 1,
  inquiries: Map<Int, Inquiry> = Map(),
  // This took the place of a save that couldn't be read, and she has yet to dismiss the notice.
  pub readonly has_lost_notes: Bool = false,
}
  claim every method except [dismiss_lost_notes] { @has_lost_notes == old @has_lost_notes }
  // No letter is lost, from tonight's notes or another night's, unless she starts over.
  claim every method except [start_over] {
    every kept: Night {
      @notes_on(kept).letters.keeps((old self).notes_on(kept).letters)
    }
  }
  claim every method except [check, start_over] {
    every kept: Night {
      @notes_on(kept).is_solved == (old self).notes_on(kept).is_solved
    }
  }
  // Only a check or a hint costs a star, and only she changes her tree.
  claim every method except [check, take_hint, start_over] {
    every kept: Night { @notes_on(kept).stars == (old self).notes_on(kept).stars }
  }
  claim every method except [draw, erase, guess, start_over] {
    every kept: Night {
      identical(@notes_on(kept).tree, (old self).notes_on(kept).tree)
    }
  }
  claim every method except [start_over] {
    every kept: Night { @notes_on(kept).keeps_solution((old self).notes_on(kept)) }
  }
  // What she has paid for stays paid for, and a hint shows until it's used.
  claim every method except [start_over] {
    every kept: Night { @notes_on(kept).keeps_payments((old self).notes_on(kept)) }
  }
  claim every method except [take_hint, start_over] {
    every kept: Night {
      @notes_on(kept).keeps_hint_until_used((old self).notes_on(kept))
    }
  }
  // A verdict never outlasts the tree that it was given on.
  claim every method except [check] {
    every kept: Night {
      every truth: Rumor {
        if (old self).notes_on(kept).is_true_to(truth) { @notes_on(kept).is_true_to(truth) }
      }
    }
  }

pub Progress is Json

pub fn Progress.new(has_lost_notes: Bool = false) -> Progress { Progress { has_lost_notes } }

// Reads a save, which may be from before the notes recorded what she had paid for.
pub fn from_text(text: Str) -> Progress? {
  var progress = try json.try_decode<Progress>(text)
  for night in 1..=last_night {
    if edit progress.inquiries.get(night) is some(notes) {
      inquiry.catch_up(edit notes, () => nights.rumor_for(night))
    }
  }

  progress
}

// This is quicker than `from_text`, which has to make each night that has an older hint showing.
pub fn is_readable(text: Str) -> Bool { json.try_decode<Progress>(text) is not none }

pub fn Progress.notes_on(self, night: Night) -> Inquiry { @inquiries.get(night) else Inquiry() }

pub spec fn Progress.differs_only_on(self, night: Night, earlier: Progress) -> Bool {
  every other: Night {
    other == night or identical(@notes_on(other), earlier.notes_on(other))
  }
}

pub fn Progress.go_to(edit self, night: Night) {
  claim @latest_night == night and identical(@inquiries, old @inquiries)

  @latest_night = night
}

pub fn Progress.dismiss_lost_notes(edit self) { @has_lost_notes = false }

pub fn Progress.watch(edit self, night: Night, name: Name, light: Signal, from: Size, until: Size) {
  claim @notes_on(night).letters.has_seen(name, light, from, until)
  claim @notes_on(night).letters
    .gained_only((old self).notes_on(night).letters, name, light, from, until)
  claim @differs_only_on(night, old self)

  @inquiries.get_or_insert(night, Inquiry()).watch(name, light, from, until)
}

pub fn Progress.draw(edit self, night: Night, teller: Name, listener: Name) -> Bool {
  claim @differs_only_on(night, old self)

  @inquiries.get_or_insert(night, Inquiry()).draw(teller, listener)
}

pub fn Progress.erase(edit self, night: Night, listener: Name) {
  claim @differs_only_on(night, old self)

  @inquiries.get_or_insert(night, Inquiry()).erase(listener)
}

pub fn Progress.guess(edit self, night: Night, name: Name, place: Size, word: Word?) {
  claim @notes_on(night).is_solved or @notes_on(night).tree.word_of(name, place) == word
  claim @notes_on(night).changed_only_at(name, place, word, (old self).notes_on(night))
  claim identical(@notes_on(night).tree.tellers, (old self).notes_on(night).tree.tellers)
  claim @differs_only_on(night, old self)

  @inquiries.get_or_insert(night, Inquiry()).guess(name, place, word)
}

pub fn Progress.check(edit self, night: Night, truth: Rumor) {
  spec earlier = (old self).notes_on(night)
  claim if @notes_on(night).is_solved and not earlier.is_solved {
    verdict.is_right(truth, @notes_on(night).tree)
  }

  // Nor is a right tree ever turned down.
  claim if earlier.is_true_to(truth) {
    @notes_on(night).is_true_to(truth)
      and @notes_on(night).is_solved == verdict.is_right(truth, earlier.tree)
  }

  claim @notes_on(night).was_charged_for_check(earlier)
  claim @differs_only_on(night, old self)

  @inquiries.get_or_insert(night, Inquiry()).check(truth)
}

pub fn Progress.take_hint(edit self, night: Night, truth: Rumor) {
  claim @notes_on(night).was_charged_for_hint((old self).notes_on(night))
  claim @differs_only_on(night, old self)

  @inquiries.get_or_insert(night, Inquiry()).take_hint(truth)
}

pub fn Progress.start_over(edit self, night: Night) {
  claim identical(@notes_on(night), Inquiry())
  claim @differs_only_on(night, old self)

  @inquiries[night] = Inquiry()
}

// Looking away never loses a clue for good. Whatever she has done so far, and whenever she looks
// back, one repeat of watching leaves the tent read. This is only here for its claim, and takes the
// same steps as the page, whose frames come at these times.
pub fn one_repeat_reads_a_tent(
  take progress: Progress,
  night: Night,
  tent: Tent,
  frames: [Size],
) -> Bool {
  require frames.size > 0
  require frames[frames.size - 1] - frames[0] >= signal_for(tent.message).period()
  claim result

  light = signal_for(tent.message)
  for frame in 1..frames.size {
    invariant progress.notes_on(night).letters
      .has_seen(tent.name, light, frames[0], frames[frame - 1])

    progress.watch(night, tent.name, light, frames[frame - 1], frames[frame])
  }

  prove every position in 0..light.text.size {
    progress.notes_on(night).letters.has(tent.name, position)
  } by {
    signal.comes_round_again(light, position, frames[0], frames[0] + light.period())
  }

  progress.notes_on(night).letters.has_read(tent.name, tent.message)
}

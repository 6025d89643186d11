// The night that's being played, and what the player has found out about it.
import storage
import ./rules/copying
import ./rules/guessing
import ./rules/inquiry { Stars }
import ./rules/message { Message, Word }
import ./rules/nights { Night }
import ./rules/progress { Progress }
import ./rules/rumor { Name, Rumor }
import ./rules/scene { Scene, SeenTent }
import ./rules/sight
import ./rules/signal { Signal }
import ./rules/verdict

const save_key = "progress"

// The fresh notes that stand in for an unreadable save say so, and go on saying so once they've
// been saved in its place.
var was_unreadable = Storage.get(:local, save_key) is some(text) and not progress.is_readable(text)

live saved =
  storage.slot(save_key, Progress(has_lost_notes: @was_unreadable), from_text: progress.from_text)

pub live has_lost_notes = @saved.value.has_lost_notes

// Each tab keeps to its own night.
pub var night: Night = @saved.value.latest_night

pub live inquiry = @saved.value.notes_on(@night)
pub live letters = @inquiry.letters
pub live tree = @inquiry.tree
pub live is_solved = @inquiry.is_solved

// The rest of the page learns of the truth only through these four.
live truth = nights.rumor_for(@night)
pub live scene = Scene(@truth)
pub live solution: Rumor? = if @is_solved { @truth } else { none }

pub live complaint: Text? = if @inquiry.is_checked {
  verdict.complaint(@truth, @tree)
} else {
  none
}

pub live hint = @inquiry.hint.map(given => given.sentence(@truth))

pub live tents = if @solution is some(solved) { scene.without_mist(solved) } else { @scene.tents }
pub live has_mist = @scene.tents.any(tent => tent.is_misted())

// The lights that she has to read. A tent that was misted is never one, even once the mist lifts.
pub live light_count = @scene.tents.count(tent => not tent.is_misted())

pub live unread = @scene.tents.filter(
  tent => tent.message is some(message) and not @letters.has_read(tent.name, message)
)

pub live lights_read = @light_count - @unread.size

pub fn is_unread(tent: SeenTent) -> Bool { @unread.has(tent) }

// The messages that she has read to their ends, and those that the mist has lifted from.
pub live messages_read: Map<Name, Message> = Map.of(
  @tents.filter_map(tent => if is_unread(tent) { none } else { (tent.name, try tent.message) }),
  entry => entry,
)

pub fn is_read(tent: SeenTent) -> Bool { @messages_read.has(tent.name) }

// The words that the notebook has for each tent, and can compare.
pub live versions: Map<Name, Message> =
  Map.of(@tents.filter_map(tent => (tent.name, try version_of(tent))), entry => entry)

fn version_of(tent: SeenTent) -> Message? {
  if tent.is_misted() { guessing.version(@tree, tent.name) } else { @messages_read.get(tent.name) }
}

pub fn can_see(a: SeenTent, b: SeenTent) -> Bool { sight.can_see(@scene.crags, a.site, b.site) }

pub fn tent_named(name: Name) -> SeenTent? { @tents.first_where(tent => tent.name == name) }

// Who told this tent, according to the player.
pub fn teller_of(listener: SeenTent) -> SeenTent? { tent_named(try @tree.teller_of(listener.name)) }

// This is none for a night that hasn't been solved.
pub fn stars_for(number: Night) -> Stars? {
  found = @saved.value.notes_on(number)
  if found.is_solved { found.stars } else { none }
}

pub fn go_to(number: Night) {
  @night = number
  @saved.change(it => it.go_to(number))
}

pub fn watch(name: Name, light: Signal, from: Size, until: Size) {
  // Most frames bring no new letter, and so need no save.
  if not @letters.would_gain(name, light, from, until) { return }
  update((edit it, tonight) => it.watch(tonight, name, light, from, until))
}

pub fn draw(teller: Name, listener: Name) -> Bool {
  update((edit it, tonight) => it.draw(tonight, teller, listener))
}

pub fn erase(listener: Name) { update((edit it, tonight) => it.erase(tonight, listener)) }

pub fn guess(name: Name, place: Size, word: Word?) {
  update((edit it, tonight) => it.guess(tonight, name, place, word))
}

// Does nothing unless the notebook has the source's words. For a misted source, those are hers.
pub fn copy_words(source: Name, name: Name) {
  words = copy (@versions.get(source) else return)
  update((edit it, tonight) => copying.copy_into_row(edit it, tonight, name, words))
}

pub fn check() {
  answer = copy @truth
  update((edit it, tonight) => it.check(tonight, answer))
}

pub fn take_hint() {
  answer = copy @truth
  update((edit it, tonight) => it.take_hint(tonight, answer))
}

pub fn start_over() { update((edit it, tonight) => it.start_over(tonight)) }

pub fn dismiss_lost_notes() { @saved.change(it => it.dismiss_lost_notes()) }

fn update<R: Owned>(change: pure fn(edit Progress, Night) -> R) -> R {
  tonight = copy @night
  @saved.change(it => change(edit it, tonight))
}

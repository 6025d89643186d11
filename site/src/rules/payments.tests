// Plays at random beside a plain record of the sentences and the trees that she has paid for.
import json
import ./nights { Night }
import ./notes { Tree }
import ./progress { Progress }
import ./rumor { Name }
import ./samples { small_rumor, words }
import ./verdict

type Few = Int where 0 <= it < 4
type Third = Int where 0 <= it < 3

const true_arrows: List<(Name, Name)> = [(:acorn, :birch), (:acorn, :cedar), (:birch, :dipper)]

// In mist, Dipper's true words are the first of these. An index past them clears the place.
const guesses = [words("TWO - YETIS!"), words("- DAMP MICE")]

type Step =
  | draw(Few, Few)
  | erase(Few)
  | hint
  | check
  | draw_true(Third)
  | guess(Third, Third)
  | fill_in(Third)
  | change_night
  | start_over

data Receipts { sentences: List<Text> = [], trees: List<List<Text>> = [], showing: Text? = none }

// Each arrow is written as "Acorn Birch", in the order of the listeners. Then come her words for
// Dipper, each as "Dipper has TWO in place 1.".
fn tree_of(tree: Tree) -> List<Text> {
  Name.all.filter_map(listener => "{(try tree.teller_of(listener)).title()} {listener.title()}")
    + [0, 1, 2].filter_map(place => {
      "Dipper has {(try tree.word_of(:dipper, place)).spelling() else "no word"} in place {place + 1}."
    })
}

fn is_used(sentence: Str, before: [Text], after: [Text]) -> Bool {
  said = sentence.replace(".", "").split(' ').list().map(word => Text(word))
  match said[1] {
    "told" => after.has("{said[0]} {said[2]}")
    "didn't" => not after.has("{said[0]} {said[3]}")
    "has" => after.has(sentence)
    else => after != before
  }
}

// The last star is never taken, so this gives all three back, and then every charge can be seen.
fn reloaded_with_full_stars(saved: Progress) -> Progress {
  progress.from_text(json.encode(saved).replace(`"stars":2`, `"stars":3`))
    else panic("the save can't be read")
}

test "she pays once for each sentence and each wrong tree, and a hint shows until it's used" (
  steps: [Step; 60],
  has_mist: Bool,
) {
  var truth = small_rumor(), answer: List<Text> = ["Acorn Birch", "Acorn Cedar", "Birch Dipper"]
  if has_mist {
    truth.cover_in_mist(3)
    answer += [
      "Dipper has TWO in place 1.",
      "Dipper has no word in place 2.",
      "Dipper has YETIS in place 3.",
    ]
  }

  var game = Progress(), night: Night = 1, records = [Receipts {}, Receipts {}]
  for step in steps {
    earlier = game.notes_on(night)
    tree = tree_of(earlier.tree)
    edit record = records[night - 1]
    var cost = 0
    match step {
      :draw(teller, listener) => _ = game.draw(night, Name.all[teller], Name.all[listener])
      :erase(listener) => game.erase(night, Name.all[listener])
      :draw_true(which) => {
        (teller, listener) = true_arrows[which]
        _ = game.draw(night, teller, listener)
      }
      :guess(place, which) => if has_mist {
        game.guess(night, :dipper, place, guesses.get(which).map(guess => guess[place]))
      }

      // This skips ahead to the part of a night that's about words.
      :fill_in(count) => if has_mist and record.showing is none {
        for (teller, listener) in true_arrows { _ = game.draw(night, teller, listener) }

        for place in 0..=count { game.guess(night, :dipper, place, guesses[0][place]) }
      }
      :hint => {
        game.take_hint(night, truth)
        if record.showing is none and not earlier.is_solved {
          sentence = verdict.hint(truth, earlier.tree).sentence(truth)
          cost = Int(not record.sentences.has(sentence))
          record.sentences.push(sentence)
          record.showing = sentence
        }
      }
      :check => {
        game.check(night, truth)
        is_right = tree == answer
        expect game.notes_on(night).is_solved == is_right
        cost = Int(not is_right and not record.trees.has(tree))
        record.trees.push(tree)
      }
      :change_night => {
        night = 3 - night
        game.go_to(night)
        continue
      }
      :start_over => {
        game.start_over(night)
        record = Receipts {}
      }
    }

    expect game.notes_on(night).stars == 3 - cost
    game = reloaded_with_full_stars(game)
    now = game.notes_on(night)
    if record.showing is some(sentence) and is_used(sentence, tree, tree_of(now.tree)) {
      record.showing = none
    }

    expect record.showing == now.hint.map(hint => hint.sentence(truth))
  }
}

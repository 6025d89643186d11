import ./nights { last_night, rumor_for }
import ./samples { dipper_in_mist, small_rumor, words }
import ./sight

fn drawn(pairs: [(Name, Name)]) -> Tree {
  var tree = Tree()
  for (teller, listener) in pairs { expect tree.draw(teller, listener) }

  tree
}

fn hint_for(truth: Rumor, tree: Tree) -> Text { hint(truth, tree).sentence(truth) }

test "only the whole true tree is right" {
  expect is_right(small_rumor(), drawn([(:acorn, :birch), (:acorn, :cedar), (:birch, :dipper)]))
  expect not is_right(small_rumor(), drawn([(:acorn, :birch), (:acorn, :cedar)]))
}

test "a backward arrow is wrong, and a missing one isn't" {
  wrong = wrong_arrows(small_rumor(), drawn([(:birch, :acorn), (:birch, :dipper)]))
  expect wrong.map(((teller, listener)) => (teller.name, listener.name)) == [(:birch, :acorn)]
}

test "a hint takes a wrong arrow before a missing one" {
  expect hint_for(small_rumor(), drawn([(:birch, :dipper)])) == "Acorn told Cedar."
  expect hint_for(small_rumor(), drawn([(:cedar, :dipper)]))
    == "Cedar didn't tell Dipper. The words fit, but a ridge is in the way."
}

test "an objection names the rule that's broken" {
  (heard, repeated, reason) = each(
    ("TWO MICE", "- YETIS!", "They differ in 2 words"),
    ("- MICE", "TWO MICE", "never adds a word, so TWO"),
    ("TWO YETIS!", "TWO MICE", "YETIS wouldn't turn into MICE"),
    ("TWO YETIS!", "TWO TROLLS!", "YETIS had been swapped in"),
    ("FORTY! MICE", "- MICE", "FORTY had been swapped in"),
    ("- MICE", "- MICE", "Their words match"),
  )
  expect objection(words(heard), words(repeated)).contains(reason)
}

test "on every night, each arrow but the true ones is wrong, and its hint gives a true reason" {
  truth = rumor_for(each(1..=last_night))
  for from, teller in truth.tents {
    for to, listener in truth.tents {
      if from == to { continue }
      tree = drawn([(teller.name, listener.name)])
      is_wrong = to == 0 or truth.tellers[to] != from
      expect wrong_arrows(truth, tree).size == Int(is_wrong)
      said = hint_for(truth, tree)
      expect said.starts_with("{teller.name.title()} didn't tell {listener.name.title()}.")
        == is_wrong
      if is_wrong {
        expect said.ends_with("didn't tell {listener.name.title()}.")
          == (teller.is_misted or listener.is_misted)
      }

      if said.contains("ridge") {
        expect not sight.can_see(truth.crags, teller.site, listener.site)
      }

      if said.contains("match") { expect teller.message == listener.message }
    }
  }
}

test "drawing what the hints say solves every night" {
  truth = rumor_for(each(1..=last_night))
  var tree = Tree()
  for _ in 1..truth.tents.size {
    said = hint_for(truth, tree).lower_ascii().replace(".", "")
    names = said.split_text(" told ").list().filter_map(name => Name.from_name(name))
    expect tree.draw(names[0], names[1])
  }

  // Each of these is like "Dipper has PIRATE in place 5.", and names the next place to fill.
  lights = truth.tents.filter(tent => not tent.is_misted)
  for tent in truth.tents.filter(it => it.is_misted).sorted_by(it => it.name.title()) {
    for place in 0..6 {
      expect not is_right(truth, tree)
      said = hint_for(truth, tree)
      word = lights
        .map(light => light.message[place])
        .first_where(
          it => said
            == "{tent.name.title()} has {it.spelling() else "no word"} in place {place + 1}."
        )
      tree.guess(tent.name, place, word)
    }
  }

  expect is_right(truth, tree)
  expect hint_for(truth, tree) == "Your tree looks right. Go ahead and check it."
}

expect Hint.did_not_tell(:loon, :acorn).sentence(small_rumor()) == "Loon didn't tell Acorn."

fn guessed(take tree: Tree, name: Name, text: Str) -> Tree {
  for place, word in words(text) { tree.guess(name, place, word) }

  tree
}

test "a verdict counts the wrong arrows and the wrong words" {
  (birchs_teller, text, wrong) = each(
    (Name.dipper, "- DAMP MICE FOUND OUR TOAST", "2 words are"),
    (Name.acorn, "TWO DAMP MICE FOUND PIRATE! TOAST", "1 arrow is"),
    (Name.acorn, "TWO DAMP MICE FOUND OUR TOAST", "1 arrow and 1 word are"),
  )
  tree = drawn([(:cedar, :dipper), (:dipper, :acorn), (birchs_teller, :birch)])
  expect complaint(dipper_in_mist(), guessed(tree, :dipper, text)) == "Not quite: {wrong} wrong."
}

test "hints give the first wrong or empty place, taking the tents alphabetically" {
  // Cedar heard before Birch, and every tent but Acorn is misted.
  var truth = Rumor([], samples.tent(:acorn, 0, 0, "TWO MICE"))
  expect truth.relay(0, samples.misted(:cedar, 9, 0, "TWO YETIS!"))
  expect truth.relay(0, samples.misted(:birch, 0, 9, "- MICE"))
  arrows = drawn([(:acorn, :cedar), (:acorn, :birch)])
  expect hint_for(truth, drawn([(:acorn, :cedar)])) == "Acorn told Birch."
  expect hint_for(truth, drawn([(:birch, :acorn)])) == "Birch didn't tell Acorn."
  expect hint_for(truth, arrows) == "Birch has no word in place 1."
  expect hint_for(truth, guessed(arrows, :birch, "- YETIS!")) == "Birch has MICE in place 2."
  expect hint_for(truth, guessed(arrows, :birch, "- MICE")) == "Cedar has TWO in place 1."
}

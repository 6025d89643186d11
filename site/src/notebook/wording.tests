import test_tabs { BrowserTab, css }
import ../playing {
  draw, fill_in, name_in_list, open_read_night, open_traced_night, pin, row, true_arrows, whole_row,
}
import ../rules/guessing
import ../rules/message { spell }
import ../rules/nights { last_night, rumor_for }
import ../showing { rows }

with test_tabs

fn marked(tab: BrowserTab, name: Str) -> List<Text> {
  tab.texts(css("[data-version={name}] .marked"))
}

test "a word shows as dull or wild just where it's marked as different" {
  set_time_limit(120s)
  tab = open_read_night(14)
  expect tab.count(css(".marked")) == 0
  tab.click(row("Heron"))
  expect marked(tab, "grouse") == ["CRUSHED wild"] and marked(tab, "heron") == []
  expect tab.texts(css("[data-version=acorn] .wording"))
    == ["LIGHT CUSTARD wild JUST CRUSHED wild OUR struck out, HIKE"]
  expect tab.texts(css("[data-version=acorn] del")) == ["OUR"]
  tab.click(row("Grouse"))
  expect marked(tab, "heron") == ["ENDED dull"]
  expect marked(tab, "juniper") == ["ENDED dull", "PLANET wild"]
  expect marked(tab, "elk") == ["CUSTARD wild"]
  expect tab.name_of(whole_row("Juniper")).ends_with("LIGHT RAIN JUST ENDED dull OUR PLANET wild")
  expect tab.has_text(css("aside"), "marks each word that differs from its version as dull or wild")
}

test "an arrow that's drawn backward shows a dull word under its teller" {
  set_time_limit(120s)
  tab = open_read_night(14)
  draw(tab, "Grouse", "Heron")
  expect tab.texts(css(".marked")) == ["ENDED dull"]
}

// What a screen reader is given for a row, without its commas.
fn heard(tab: BrowserTab, name: Str) -> Text { tab.name_of(whole_row(name)).replace(",", "") }

test "a screen reader is told that a word is struck out, and the page doesn't draw that" {
  set_time_limit(120s)
  tab = open_read_night(1)
  expect heard(tab, "Birch") == "Birch DAMP MICE FOUND PIRATE TOAST"
  if each(true, false) { tab.click(pin("Dipper")) } else { draw(tab, "Dipper", "Birch") }
  expect heard(tab, "Birch") == "Birch TWO struck out DAMP MICE FOUND PIRATE TOAST"
  label = tab.bounding_box(css("[data-version=birch] del + span"))
  expect label.width <= 1.0 and label.height <= 1.0
}

// The words that someone who hears a row's name takes its tent to have sent.
fn heard_as_sent(tab: BrowserTab, name: Str) -> Text {
  var sent = List<Text>()
  for word in heard(tab, name).replace("struck out", "struck").split(' ') {
    // A misted row's controls come after its words.
    if word == "Copy" { break }
    if word == "struck" { _ = sent.pop() }
    if word == word.upper_ascii() { sent.push(word) }
  }

  sent.join(" ")
}

test "whatever it's compared with, a row's name gives just the words that its tent sent" {
  set_time_limit(300s)
  night = each(1, 4, 14, 24, 36)
  tab = open_traced_night(night)
  tents = rumor_for(night).tents
  for tent in tents.filter(it => it.is_misted) {
    fill_in(tab, tent.name.title(), tent.message.map(guessing.label).join(" "))
  }

  // Each is compared with its teller first, and then with each tent in turn.
  var struck = 0
  for turn in 0..=tents.size {
    if turn > 0 { tab.click(name_in_list(tents[turn - 1].name.name)) }
    struck += tab.count(css("del"))
    for tent in tents {
      expect heard_as_sent(tab, tent.name.name) == spell(tent.message)
    }
  }

  expect struck > 0
}

// What the page shows while one tent is chosen: each row's marks, and the tents that it can't see.
data Comparison { marks: List<List<Text>>, hidden: List<Text> }

fn comparison_with(tab: BrowserTab, name: Str) -> Comparison {
  tab.click(name_in_list(name))
  var marks = List<List<Text>>()
  for text in tab.texts(css(".version b, .version small, .version del")) {
    if text == "dull" or text == "wild" {
      marks[marks.size - 1].push(text)
    } else if text == text.upper_ascii() {
      marks[marks.size - 1].push("struck")
    } else {
      marks.push([])
    }
  }

  Comparison { marks, hidden: tab.texts(css(".out-of-sight span")) }
}

test "each night's answer follows from its marks and shadows, with no word being read" {
  set_time_limit(120s)
  night = each(1..=last_night)
  tab = open_read_night(night)
  truth = rumor_for(night)

  // That a misted tent's words follow from the rest is left to rules/mist.stet.
  for tent in truth.tents.filter(it => it.is_misted) {
    fill_in(tab, tent.name.title(), tent.message.map(guessing.label).join(" "))
  }

  names = rows(tab)
  seen = names.map(name => comparison_with(tab, name))

  // Each tent's possible tellers, by the rules under "How rumors travel".
  tents = List.filled_by(names.size, tent => tent)
  tellers = tents.map(listener => tents.filter(teller => {
    (was, became) = (seen[listener].marks[teller], seen[teller].marks[listener])
    teller != listener
      and not seen[teller].hidden.has(names[listener])
      and (was == [] or (was == ["dull"] and (became == ["wild"] or became == ["struck"])))
  }))

  // One tent has no possible teller. From there, the rumor has just one way to reach each other.
  var reached = tents.filter(tent => tellers[tent].is_empty()), arrows = Set<(Text, Text)>()
  expect reached.size == 1
  for _ in tents {
    for listener in tents {
      if reached.has(listener) { continue }
      teller = tellers[listener].first_where(teller => reached.has(teller)) else continue
      arrows.add((names[teller], names[listener]))
      reached.push(listener)
    }
  }

  for listener in tents {
    for teller in tellers[listener] {
      expect arrows.has((names[teller], names[listener]))
        or arrows.has((names[listener], names[teller]))
    }
  }

  expect arrows == Set.of(true_arrows(night))
}

// How the page tests read back what the page shows. Their steps are in playing.tests.
import test_tabs { BoundingBox, BrowserTab, css }
import ./playing { place, whole_row }

// The stars that are lit, which a screen reader has to be told of too.
pub fn stars(tab: BrowserTab, within: Str = ".tally") -> Int {
  lit = tab.count(css("{within} .earned"))
  expect tab.is_visible(css("{within} [role=img][aria-label='{lit} of 3 stars']"))
  lit
}

// The verdict and the hint.
pub fn remarks(tab: BrowserTab) -> List<Text> { tab.texts(css(".remark")) }

pub fn refusals(tab: BrowserTab) -> List<Text> { tab.texts(css(".toast")) }

// The letters under the binoculars.
pub fn spelled(tab: BrowserTab) -> Text { tab.texts(css(".letters")).join("") }

// The tents whose rows show in the list, from the top down.
pub fn rows(tab: BrowserTab) -> List<Text> { tab.texts(css(".version b")) }

// The same rows, each with the one that it's under, if any: ["Cedar", "Dipper under Cedar"].
pub fn outline(tab: BrowserTab) -> List<Text> {
  var lines = List<Text>(), branch = List<Text>()
  for name in rows(tab) {
    level = tab.attribute(whole_row(name), "aria-level")?.to_int() else panic("a row has a level")
    lines.push(if level == 1 { name } else { "{name} under {branch[level - 2]}" })
    branch.truncate(level - 1)
    branch.push(name)
  }

  lines
}

// The rows that show as chosen.
pub fn chosen(tab: BrowserTab) -> List<Text> { tab.texts(css(".picked b")) }

// The words in a misted tent's places, with _ for an empty one.
pub fn guessed(tab: BrowserTab, name: Str) -> Text {
  words = [1, 2, 3, 4, 5, 6].map(number => tab.value(place(name, number)))
  words.map(word => if word.is_empty() { "_" } else { word }).join(" ")
}

pub fn middle(box: BoundingBox) -> (F64, F64) {
  (box.x + box.width / 2.0, box.y + box.height / 2.0)
}

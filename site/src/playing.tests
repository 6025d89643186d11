// Steps that the page tests share.
import test_tabs { BrowserTab, css, open_blank_tab, open_tab, wait }
import ./rules/rumor { Name }

pub fn open_game() -> BrowserTab {
  tab = open_tab("/")
  tab.set_frame_rate(5)
  tab
}

// Opens a night with all its lights read, from a save in the first release's format. `fields` are
// the other fields of that night's notes.
pub fn open_read_night(night: Int, fields: [Str] = [], has_touch: Bool = false) -> BrowserTab {
  positions = List.filled_by(64, position => "{position}").join(",")
  caught = Name.all.map(name => "[\"{name.name}\",[{positions}]]").join(",")
  notes = fields.map(field => ",{field}").join("")
  tab = open_blank_tab()
  if has_touch { tab.add_touch_screen() }
  tab.store(
    :local,
    "progress",
    "\{\"latest_night\":{night},\"inquiries\":[[{night},\{\"letters\":\{\"caught\":[{caught}]}{notes}}]]}",
  )
  tab.visit("/")
  tab.set_frame_rate(5)
  tab
}

pub fn go_to_night(tab: BrowserTab, night: Int) {
  tab.click(css("[data-tip='Choose a night']"))
  tab.click(css("[data-night='{night}']"))
}

pub fn light(name: Str) -> Text { css("[data-tent={name}] .target") }

pub fn spelled(tab: BrowserTab) -> Text { tab.texts(css(".letters")).join("") }

pub const first_tents = ["Acorn", "Birch", "Cedar", "Dipper"]

pub fn read_lights(tab: BrowserTab, names: [Str]) {
  tab.click("Quick")
  for name in names {
    tab.click("Look at {name}")
    wait(9s)
  }
}

pub fn pin(name: Str) -> Text { css(".pin[aria-label*={name}]") }

pub fn draw(tab: BrowserTab, teller: Str, listener: Str) {
  tab.click(pin(teller))
  tab.click(pin(listener))
}

pub fn row(name: Str) -> Text { css("[data-version={name.lower_ascii()}]") }

pub fn rub_out(tab: BrowserTab, listener: Str) {
  tab.hover(row(listener))
  tab.click("Rub out the arrow to {listener}")
}

pub fn solve_first_night(tab: BrowserTab) {
  read_lights(tab, first_tents)
  draw(tab, "Cedar", "Dipper")
  draw(tab, "Dipper", "Acorn")
  draw(tab, "Dipper", "Birch")
  tab.click("Check my tree")
  wait(2s)
}

// Places count from 1, as they do on the page.
pub fn place(name: Str, number: Int) -> Text { "{name}'s place {number}" }

pub fn fill_in(tab: BrowserTab, name: Str, text: Str) {
  for i, word in text.split(' ').list() { tab.type(place(name, i + 1), word) }
}

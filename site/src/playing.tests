// Steps that the page tests share.
import test_tabs { BrowserTab, css, open_blank_tab, open_tab, wait }
import ./rules/nights { Night, rumor_for }
import ./rules/rumor { Name }

pub fn open_game() -> BrowserTab {
  tab = open_tab("/")
  tab.set_frame_rate(5)
  tab
}

pub fn open_phone(width: Int, height: Int) -> BrowserTab {
  tab = open_blank_tab()
  tab.add_touch_screen()
  tab.resize(width, height)
  tab.visit("/")
  tab.set_frame_rate(5)
  tab
}

// A teller and its listener, by the names that the page shows.
pub type Arrow = (Text, Text)

// Each of these tents told the next.
pub fn trail(names: [Str]) -> List<Arrow> {
  List.filled_by(names.size - 1, i => (Text(names[i]), Text(names[i + 1])))
}

// These are in the order in which the listeners heard.
pub fn true_arrows(night: Night) -> List<Arrow> {
  truth = rumor_for(night)
  List.filled_by(
    truth.tents.size - 1,
    i => (truth.tents[truth.tellers[i + 1]].name.title(), truth.tents[i + 1].name.title()),
  )
}

// Opens a night with all its lights read and these arrows drawn, from a save in the first release's
// format. `fields` are any other fields of that night's notes, in JSON.
pub fn open_read_night(
  night: Night,
  arrows: [Arrow] = [],
  is_solved: Bool = false,
  fields: [Str] = [],
  has_touch: Bool = false,
) -> BrowserTab {
  positions = List.filled_by(64, position => "{position}").join(",")
  caught = Name.all.map(name => "[\"{name.name}\",[{positions}]]").join(",")
  tellers = arrows.map(((teller, listener)) => "[\"{listener}\",\"{teller}\"]").join(",")
  notes = "\"letters\":\{\"caught\":[{caught}]},\"arrows\":\{\"tellers\":[{tellers.lower_ascii()}]}"
    + ",\"is_solved\":{is_solved}"
    + fields.map(field => ",{field}").join("")
  tab = open_blank_tab()
  if has_touch { tab.add_touch_screen() }
  tab.store(:local, "progress", "\{\"latest_night\":{night},\"inquiries\":[[{night},\{{notes}}]]}")
  tab.visit("/")
  tab.set_frame_rate(5)
  tab
}

// Opens a night with all its lights read and its true arrows drawn, but for the one to `except`.
pub fn open_traced_night(night: Night, except: Str = "", has_touch: Bool = false) -> BrowserTab {
  arrows = true_arrows(night).filter(((_, listener)) => listener != except)
  open_read_night(night, arrows, has_touch: has_touch)
}

pub fn go_to_night(tab: BrowserTab, night: Int) {
  tab.click(css("[data-tip='Choose a night']"))
  tab.click(css("[data-night='{night}']"))
}

pub fn start_over(tab: BrowserTab) {
  tab.click(css("[data-tip='Choose a night']"))
  tab.click("Start tonight over")
  tab.click("Start over")
}

pub fn light(name: Str) -> Text { css("[data-tent={name}] .target") }

pub const first_tents = ["Acorn", "Birch", "Cedar", "Dipper"]

pub fn read_lights(tab: BrowserTab, names: [Str]) {
  tab.click("Quick")
  for name in names {
    tab.click("Look at {name}")
    wait(9s)
  }
}

pub fn pin(name: Str) -> Text { css(".pin[aria-label*={name}]") }

pub fn draw(tab: BrowserTab, teller: Str, listener: Str) {
  tab.click(pin(teller))
  tab.click(pin(listener))
}

pub fn draw_all(tab: BrowserTab, arrows: [Arrow]) {
  for (teller, listener) in arrows { draw(tab, teller, listener) }
}

pub fn row(name: Str) -> Text { css("[data-version={name.lower_ascii()}]") }

pub fn name_in_list(name: Str) -> Text { css("[data-version={name.lower_ascii()}] b") }

// A row from edge to edge, with its indent, the arrow that folds it and its eraser.
pub fn whole_row(name: Str) -> Text {
  css("[role=treeitem]:has([data-version={name.lower_ascii()}])")
}

pub fn fold_arrow(name: Str) -> Text {
  css("[role=treeitem]:has([data-version={name.lower_ascii()}]) .tree-arrow svg")
}

pub fn press_until(tab: BrowserTab, key: Str, is_done: fn() -> Bool) {
  for _ in 0..50 {
    if is_done() { return }
    tab.press(key)
  }

  panic("pressing {key} never got there")
}

// Goes down the list with the arrow keys, as far as this tent's row.
pub fn put_keys_on(tab: BrowserTab, name: Str) {
  (list, id) = (css("[role=tree]"), tab.attribute(whole_row(name), "id"))
  tab.press_in(list, "home")
  press_until(tab, "down", () => tab.attribute(list, "aria-activedescendant") == id)
}

pub fn eraser(name: Str) -> Text { "Rub out the arrow to {name}" }

pub fn rub_out(tab: BrowserTab, listener: Str) {
  tab.hover(row(listener))
  tab.click(eraser(listener))
}

pub fn solve_first_night(tab: BrowserTab) {
  read_lights(tab, first_tents)
  draw_all(tab, true_arrows(1))
  tab.click("Check my tree")
  wait(2s)
}

// Places count from 1, as they do on the page.
pub fn place(name: Str, number: Int) -> Text { "{name}'s place {number}" }

// Puts the words in by hand, a place at a time.
pub fn fill_in(tab: BrowserTab, name: Str, text: Str) {
  for i, word in text.split(' ').list() { tab.type(place(name, i + 1), word) }
}

pub fn copy_menu(name: Str) -> Text { "Copy from another tent into {name}'s row" }

pub fn menu_item(text: Str) -> Text { css("[role=menuitem]", text: text) }

pub fn copy_from(tab: BrowserTab, source: Str, into: Str) {
  tab.click(copy_menu(into))
  tab.click(menu_item(source))
}

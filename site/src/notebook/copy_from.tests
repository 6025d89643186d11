// On night 25, Elk told Cedar, who is misted and told Acorn, Birch and Dipper. On night 36, Dipper
// and Ivy are misted.
import test_tabs { BrowserTab, css, role, wait }
import ../playing {
  copy_from, copy_menu, draw_all, fill_in, go_to_night, menu_item, open_game, open_read_night, pin,
  place, read_lights, row, trail, true_arrows,
}
import ../showing { chosen, guessed, remarks, stars }

with test_tabs

fn listed(tab: BrowserTab, name: Str = "Cedar") -> List<Text> {
  tab.click(copy_menu(name))
  names = tab.texts(css("[role=menuitem]"))
  tab.press("escape")
  names
}

test "a copy fills the six places for free, draws no arrow and outlasts a reload" {
  set_time_limit(120s)
  tab = open_read_night(25)
  expect listed(tab) == ["Acorn", "Birch", "Dipper", "Elk"]
  copy_from(tab, "Elk", into: "Cedar")
  expect guessed(tab, "Cedar") == "OUR SLEEPY GUIDE WIPED CLEAN SPOONS" and stars(tab) == 3
  expect tab.is_visible("0 of 4 arrows") and tab.is_visible("6 of 6 words")
  expect tab.texts(css(".copy-from")) == ["Copy from"] and chosen(tab) == []
  tab.reload()
  expect guessed(tab, "Cedar") == "OUR SLEEPY GUIDE WIPED CLEAN SPOONS"
}

test "a copy replaces her words and leaves no link, and the control goes with the mist" {
  set_time_limit(120s)
  tab = open_read_night(25)
  copy_from(tab, "Elk", into: "Cedar")
  copy_from(tab, "Birch", into: "Cedar")
  expect guessed(tab, "Cedar") == "OUR SLEEPY GUIDE WIPED dropped COMETS"
  tab.type(place("Cedar", 5), "CLEAN")
  expect tab.texts(css("[data-version=birch] .wording")) == ["OUR SLEEPY GUIDE WIPED COMETS"]
  draw_all(tab, true_arrows(25))
  expect listed(tab) == ["Acorn", "Birch", "Dipper", "Elk"] and tab.count(css(".copy-from")) == 1
  tab.click("Check my tree")
  expect stars(tab) == 3 and tab.count(css(".mist")) == 0 and tab.count(css(".copy-from")) == 0
}

test "a verdict outlasts a copy of the same words, and they're paid for when put in by hand" {
  set_time_limit(120s)
  tab = open_read_night(25)
  draw_all(tab, true_arrows(25))
  copy_from(tab, "Birch", into: "Cedar")
  tab.click("Check my tree")
  expect remarks(tab) == ["Not quite: 1 word is wrong."] and stars(tab) == 2
  copy_from(tab, "Dipper", into: "Cedar")
  expect remarks(tab) == ["Not quite: 1 word is wrong."]
  copy_from(tab, "Acorn", into: "Cedar")
  expect remarks(tab) == []
  fill_in(tab, "Cedar", "OUR SLEEPY GUIDE WIPED dropped COMETS")
  tab.click("Check my tree")
  expect remarks(tab) == ["Not quite: 1 word is wrong."] and stars(tab) == 2
}

test "a hint about a word stays until a copy brings that word" {
  set_time_limit(120s)
  tab = open_read_night(25)
  draw_all(tab, true_arrows(25))
  copy_from(tab, "Elk", into: "Cedar")
  tab.click("Hint")
  expect remarks(tab) == ["Cedar has COMETS in place 6."] and stars(tab) == 2
  copy_from(tab, "Elk", into: "Cedar")
  expect remarks(tab) == ["Cedar has COMETS in place 6."]
  copy_from(tab, "Acorn", into: "Cedar")
  expect remarks(tab) == []
  tab.click("Hint")
  expect remarks(tab) == ["Cedar has WIPED in place 4."] and stars(tab) == 1
}

test "a light is listed, but can't be copied until she has read it to its end" {
  set_time_limit(120s)
  tab = open_game()
  go_to_night(tab, 25)
  read_lights(tab, ["Elk"])
  tab.click("Look at Acorn")
  wait(3s)
  expect listed(tab) == ["Acorn not read yet", "Birch not read yet", "Dipper not read yet", "Elk"]
  tab.click(copy_menu("Cedar"))
  expect tab.is_disabled(menu_item("Acorn not read yet"))

  // A step can't name a disabled item, so this presses the top of the menu, where Acorn is.
  tab.point_at(role(:menu), 30.0, 20.0)
  tab.pointer_down()
  tab.pointer_up()
  expect guessed(tab, "Cedar") == "_ _ _ _ _ _" and chosen(tab) == []
  wait(7s)
  tab.click(menu_item("Acorn"))
  expect guessed(tab, "Cedar") == "OUR SLEEPY GUIDE JUGGLED CLEAN COMETS"
}

test "the other misted tent gives her words once they're all there, and never its true ones" {
  set_time_limit(120s)
  tab = open_read_night(36)
  fill_in(tab, "Ivy", "dropped SPECTRAL TITANS CONQUERED FORBIDDEN")
  expect listed(tab, name: "Dipper") == [
    "Acorn", "Birch", "Cedar", "Elk", "Fern", "Grouse", "Heron", "Ivy not filled in yet", "Juniper",
    "Kestrel", "Loon",
  ]
  tab.click(copy_menu("Dipper"))
  expect tab.is_disabled(menu_item("Ivy not filled in yet"))
  tab.press("escape")
  tab.type(place("Ivy", 6), "SHEETS")
  copy_from(tab, "Ivy", into: "Dipper")
  hers = "dropped SPECTRAL TITANS CONQUERED FORBIDDEN SHEETS"
  expect guessed(tab, "Dipper") == guessed(tab, "Ivy") == hers
  copy_from(tab, "Acorn", into: "Ivy")
  expect guessed(tab, "Dipper") == hers and guessed(tab, "Ivy") != hers
}

test "two tabs copy into two rows, and neither copy is lost" {
  set_time_limit(120s)
  (first, second) = (open_read_night(36), open_game())
  first.click(copy_menu("Ivy"))
  copy_from(second, "Acorn", into: "Dipper")
  first.click(menu_item("Loon"))
  expect first.is_visible("12 of 12 words") and second.is_visible("12 of 12 words")
  for name in ["Dipper", "Ivy"] { expect guessed(first, name) == guessed(second, name) }
}

test "the explanation of mist mentions copying" {
  set_time_limit(120s)
  tab = open_read_night(25)
  expect tab.has_text(css("aside"), "“Copy from” fills them with another tent's words")
}

const elks_on_night_27 = "BEN PACKED FOUR STALE GORILLA ROCKETS"

fn expect_inside_row(tab: BrowserTab, name: Str) {
  (inner, outer) = (tab.bounding_box(copy_menu(name)), tab.bounding_box(row(name)))
  expect outer.x <= inner.x and inner.x + inner.width <= outer.x + outer.width
  expect outer.y <= inner.y and inner.y + inner.height <= outer.y + outer.height
  expect not tab.overflows_horizontally(copy_menu(name))
  expect not tab.overflows_horizontally(css(".sheet"))
}

fn is_undisturbed(tab: BrowserTab) -> Bool { tab.count(css(".picked, .is-held, .arrow")) == 0 }

test "the keyboard alone copies a tent, and none that it passes on the way" {
  set_time_limit(120s)
  tab = open_read_night(27)
  tab.resize(1280, 800)
  expect_inside_row(tab, "Cedar")
  for _ in 0..30 {
    if not tab.is_focused(copy_menu("Cedar")) { tab.press("tab") }
  }

  tab.press(each("enter", "space", "down"))
  expect tab.is_visible(role(:menu, "Tents to copy into Cedar's row"))
  expect tab.texts(css("[role=menuitem]")) == ["Acorn", "Birch", "Dipper", "Elk", "Fern", "Grouse"]
  for _ in 0..3 { tab.press("down") }

  expect tab.is_visible("0 of 6 words")
  tab.press("enter")
  expect guessed(tab, "Cedar") == elks_on_night_27
    and is_undisturbed(tab)
    and tab.is_focused(copy_menu("Cedar"))
  tab.press("tab")
  expect tab.is_focused(place("Cedar", 1))
}

test "the page's keys work on the control, and Escape closes its menu first" {
  set_time_limit(120s)
  tab = open_game()
  go_to_night(tab, 25)
  tab.click(pin("Cedar"))
  tab.press_in(copy_menu("Cedar"), "enter")
  tab.press("escape")
  expect tab.count(role(:menu)) == 0 and chosen(tab) == ["Cedar"]
  tab.press("escape")
  expect chosen(tab) == [] and tab.is_focused(copy_menu("Cedar"))
  tab.press("n")
  wait(1.5s)
  expect tab.is_visible("Acorn tent")
  tab.press("?")
  expect tab.is_visible("After lights out")
}

test "a finger copies a tent on the smallest phone, and resting there doesn't lift the row" {
  set_time_limit(120s)
  tab = open_read_night(27, has_touch: true)
  tab.resize(320, 568)
  expect_inside_row(tab, "Cedar")
  tab.tap(copy_menu("Cedar"))
  tab.tap(menu_item("Elk"))
  expect guessed(tab, "Cedar") == elks_on_night_27 and is_undisturbed(tab)
  tab.finger_down(copy_menu("Cedar"), 20.0, 12.0)
  wait(1s)
  tab.finger_move(copy_menu("Cedar"), 20.0, -60.0)
  expect is_undisturbed(tab)
  tab.finger_up()
  expect is_undisturbed(tab)
}

test "dragging the mouse from the control doesn't drag the row" {
  set_time_limit(120s)
  tab = open_read_night(27)
  tab.resize(1280, 800)
  tab.point_at(copy_menu("Cedar"), 20.0, 12.0)
  tab.pointer_down()
  tab.point_at(copy_menu("Cedar"), 20.0, -70.0)
  expect is_undisturbed(tab)
  tab.pointer_up()
  expect is_undisturbed(tab) and tab.is_visible("0 of 6 words")
}

test "at the foot of the deepest tree, the control fits its row and reaches the last tent" {
  set_time_limit(120s)
  (width, height) = each((320, 568), (568, 280))
  names = "Acorn Birch Cedar Elk Fern Grouse Heron Juniper Kestrel Loon Ivy Dipper".split(' ')
  tab = open_read_night(36, trail(names.list()), has_touch: true)
  tab.resize(width, height)
  for name in ["Ivy", "Dipper"] {
    expect_inside_row(tab, name)
    tab.tap(copy_menu(name))
    tab.tap(menu_item("Loon"))
  }

  expect tab.is_visible("11 of 11 arrows") and tab.is_visible("12 of 12 words")
}

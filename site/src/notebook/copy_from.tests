// On night 25, Elk told Cedar, who is misted and told Acorn, Birch and Dipper. On night 36, Dipper
// and Ivy are misted.
import test_tabs { BrowserTab, css, role, wait }
import ../playing { fill_in, go_to_night, open_game, open_read_night, place, read_lights }
import ./places { draw_true_arrows, guessed }

with test_tabs

fn control(name: Str) -> Text { "Copy from another tent into {name}'s row" }

fn item(source: Str) -> Text { css("[role=menuitem]", text: source) }

fn copy_from(tab: BrowserTab, source: Str, into: Str = "Cedar") {
  tab.click(control(into))
  tab.click(item(source))
}

fn listed(tab: BrowserTab, name: Str = "Cedar") -> List<Text> {
  tab.click(control(name))
  names = tab.texts(css("[role=menuitem]"))
  tab.press("escape")
  names
}

fn said(tab: BrowserTab, name: Str = "Cedar") -> Text { guessed(tab, name: name).join(" ") }

fn has_stars(tab: BrowserTab, count: Int) -> Bool {
  tab.is_visible(role(:img, "{count} of 3 stars"))
}

fn remarks(tab: BrowserTab) -> List<Text> { tab.texts(css(".remark")) }

test "a copy fills the six places for free, draws no arrow and outlasts a reload" {
  set_time_limit(120s)
  tab = open_read_night(25)
  expect listed(tab) == ["Acorn", "Birch", "Dipper", "Elk"]
  copy_from(tab, "Elk")
  expect said(tab) == "OUR SLEEPY GUIDE WIPED CLEAN SPOONS" and has_stars(tab, 3)
  expect tab.is_visible("0 of 4 arrows") and tab.is_visible("6 of 6 words")
  expect tab.texts(css(".copy-from")) == ["Copy from"] and tab.count(css(".picked")) == 0
  tab.reload()
  expect said(tab) == "OUR SLEEPY GUIDE WIPED CLEAN SPOONS"
}

test "a copy replaces her words and leaves no link, and the control goes with the mist" {
  set_time_limit(120s)
  tab = open_read_night(25)
  copy_from(tab, "Elk")
  copy_from(tab, "Birch")
  expect said(tab) == "OUR SLEEPY GUIDE WIPED dropped COMETS"
  tab.type(place("Cedar", 5), "CLEAN")
  expect tab.texts(css("[data-version=birch] .wording")) == ["OUR SLEEPY GUIDE WIPED COMETS"]
  draw_true_arrows(tab)
  expect listed(tab) == ["Acorn", "Birch", "Dipper", "Elk"] and tab.count(css(".copy-from")) == 1
  tab.click("Check my tree")
  expect has_stars(tab, 3) and tab.count(css(".mist")) == 0 and tab.count(css(".copy-from")) == 0
}

test "a verdict outlasts a copy of the same words, and they're paid for when put in by hand" {
  set_time_limit(120s)
  tab = open_read_night(25)
  draw_true_arrows(tab)
  copy_from(tab, "Birch")
  tab.click("Check my tree")
  expect remarks(tab) == ["Not quite: 1 word is wrong."] and has_stars(tab, 2)
  copy_from(tab, "Dipper")
  expect remarks(tab) == ["Not quite: 1 word is wrong."]
  copy_from(tab, "Acorn")
  expect remarks(tab) == []
  fill_in(tab, "Cedar", "OUR SLEEPY GUIDE WIPED dropped COMETS")
  tab.click("Check my tree")
  expect remarks(tab) == ["Not quite: 1 word is wrong."] and has_stars(tab, 2)
}

test "a hint about a word stays until a copy brings that word" {
  set_time_limit(120s)
  tab = open_read_night(25)
  draw_true_arrows(tab)
  copy_from(tab, "Elk")
  tab.click("Hint")
  expect remarks(tab) == ["Cedar has COMETS in place 6."] and has_stars(tab, 2)
  copy_from(tab, "Elk")
  expect remarks(tab) == ["Cedar has COMETS in place 6."]
  copy_from(tab, "Acorn")
  expect remarks(tab) == []
  tab.click("Hint")
  expect remarks(tab) == ["Cedar has WIPED in place 4."] and has_stars(tab, 1)
}

test "a light is listed, but can't be copied until she has read it to its end" {
  set_time_limit(120s)
  tab = open_game()
  go_to_night(tab, 25)
  read_lights(tab, ["Elk"])
  tab.click("Look at Acorn")
  wait(3s)
  expect listed(tab) == ["Acorn not read yet", "Birch not read yet", "Dipper not read yet", "Elk"]
  tab.click(control("Cedar"))
  expect tab.is_disabled(item("Acorn not read yet"))

  // A step can't name a disabled item, so this presses the top of the menu, where Acorn is.
  tab.point_at(role(:menu), 30.0, 20.0)
  tab.pointer_down()
  tab.pointer_up()
  expect guessed(tab) == ["", "", "", "", "", ""] and tab.count(css(".picked")) == 0
  wait(7s)
  tab.click(item("Acorn"))
  expect said(tab) == "OUR SLEEPY GUIDE JUGGLED CLEAN COMETS"
}

test "the other misted tent gives her words once they're all there, and never its true ones" {
  set_time_limit(120s)
  tab = open_read_night(36)
  fill_in(tab, "Ivy", "dropped SPECTRAL TITANS CONQUERED FORBIDDEN")
  expect listed(tab, name: "Dipper") == [
    "Acorn", "Birch", "Cedar", "Elk", "Fern", "Grouse", "Heron", "Ivy not filled in yet", "Juniper",
    "Kestrel", "Loon",
  ]
  tab.click(control("Dipper"))
  expect tab.is_disabled(item("Ivy not filled in yet"))
  tab.press("escape")
  tab.type(place("Ivy", 6), "SHEETS")
  copy_from(tab, "Ivy", into: "Dipper")
  hers = "dropped SPECTRAL TITANS CONQUERED FORBIDDEN SHEETS"
  expect said(tab, name: "Dipper") == said(tab, name: "Ivy") == hers
  copy_from(tab, "Acorn", into: "Ivy")
  expect said(tab, name: "Dipper") == hers and said(tab, name: "Ivy") != hers
}

test "two tabs copy into two rows, and neither copy is lost" {
  set_time_limit(120s)
  (first, second) = (open_read_night(36), open_game())
  first.click(control("Ivy"))
  copy_from(second, "Acorn", into: "Dipper")
  first.click(item("Loon"))
  expect first.is_visible("12 of 12 words") and second.is_visible("12 of 12 words")
  for name in ["Dipper", "Ivy"] { expect said(first, name: name) == said(second, name: name) }
}

test "the explanation of mist mentions copying" {
  set_time_limit(120s)
  tab = open_read_night(25)
  expect tab.has_text(css("aside"), "“Copy from” fills them with another tent's words")
}

// Whole nights, each played from its first light to its ending.
import test_tabs { BrowserTab, becomes_true, css, wait }
import ./playing {
  draw, draw_all, first_tents, go_to_night, open_game, open_phone, pin, place, press_until,
  read_lights, trail,
}
import ./showing { chosen, remarks, rows, stars }

with test_tabs

test "the first night can be solved just as the README says" {
  set_time_limit(120s)
  tab = open_game()
  for name in first_tents {
    tab.press("n")
    expect becomes_true(
      30s,
      () => tab.is_visible("{name} tent") and tab.is_visible("In your notebook"),
    )
  }

  expect rows(tab) == ["Acorn", "Birch", "Cedar", "Dipper"]
  expect tab.texts(css(".wording")) == [
    "TWO DAMP TROLLS FOUND PIRATE TOAST",
    "DAMP MICE FOUND PIRATE TOAST",
    "TWO DAMP MICE FOUND OUR TOAST",
    "TWO DAMP MICE FOUND PIRATE TOAST",
  ]

  tab.click(pin("Cedar"))
  expect tab.texts(css(".marked")).count(text => text == "PIRATE wild") == 3
  expect tab.texts(css(".version:has(.behind) b")) == ["Acorn", "Birch"]
  tab.click(pin("Dipper"))
  for listener in ["Acorn", "Birch"] { tab.drag(pin("Dipper"), pin(listener)) }

  tab.click("Check my tree")
  wait(2s)
  expect tab.is_visible("Cedar started it. All they said was") and stars(tab) == 3
}

test "on the second night, a ridge decides between two tents whose words both fit" {
  set_time_limit(120s)
  tab = open_game()
  go_to_night(tab, 2)
  read_lights(tab, first_tents + ["Elk", "Fern"])
  draw(tab, "Acorn", "Cedar")
  draw(tab, "Cedar", "Birch")
  draw(tab, "Cedar", "Fern")
  draw(tab, "Dipper", "Elk")
  draw(tab, "Birch", "Dipper")
  expect tab.is_visible("A ridge stands between Birch and Dipper.")
  draw(tab, "Fern", "Dipper")
  tab.click("Check my tree")
  wait(2s)
  expect tab.texts(css(".hearsay")) == ["“SAM HATCHED FANGED LAVA SOCKS”"]
  expect tab.texts(css(".reveal p")) == ["“SAM LOST TWO OLD WOOL SOCKS”"]
}

test "on the fourth night, an exact copy has to be drawn the right way round" {
  set_time_limit(300s)
  tab = open_game()
  go_to_night(tab, 4)
  read_lights(tab, first_tents + ["Elk", "Fern", "Grouse"])
  expect tab.texts(css(".wording")) == [
    "SMALL DUCKS PASSED RED CANOES",
    "SOME SMALL DUCKS PASSED RED CANOES",
    "SIXTY SMALL DUCKS PASSED RED CANOES",
    "SIXTY GLOWING DUCKS PASSED RED CANOES",
    "SIXTY GLOWING DUCKS PASSED RED CANOES",
    "SIXTY GLOWING DUCKS BOMBED HAUNTED CANOES",
    "SIXTY GLOWING DUCKS PASSED HAUNTED CANOES",
  ]

  draw(tab, "Birch", "Acorn")
  draw(tab, "Birch", "Cedar")
  draw_all(tab, trail(["Elk", "Grouse", "Fern"]))
  draw(tab, "Elk", "Dipper")
  draw(tab, "Cedar", "Elk")
  expect tab.is_visible("A ridge stands between Cedar and Elk.")
  expect tab.is_disabled("Check my tree")
  tab.click("Hint")
  expect remarks(tab)
    == ["Elk didn't tell Dipper. Their words match, but the message didn't go that way."]

  draw_all(tab, trail(["Cedar", "Dipper", "Elk"]))
  expect tab.texts(css("mark, del")) == ["SOME", "SIXTY", "GLOWING", "HAUNTED", "BOMBED"]
  tab.click("Check my tree")
  wait(2s)
  expect tab.is_visible("Birch started it. All they said was")
  expect tab.texts(css(".reveal p")) == ["“SOME SMALL DUCKS PASSED RED CANOES”"]
  expect stars(tab) == 2 and tab.count(css(".beam")) == 6
  expect tab.count(css(".beam[d='M818 682L1076 640']")) == 1
  tab.click("Next night")
  expect tab.is_visible("Night 5") and tab.is_visible("0 of 8 lights read")
}

test "night 24, with twelve tents and two exact copies, leads on to the mist" {
  set_time_limit(300s)
  tab = open_game()
  go_to_night(tab, 24)
  read_lights(
    tab,
    first_tents + ["Elk", "Fern", "Grouse", "Heron", "Ivy", "Juniper", "Kestrel", "Loon"],
  )
  draw_all(tab, trail([
    "Kestrel", "Juniper", "Grouse", "Fern", "Dipper", "Cedar", "Birch", "Acorn",
  ]))
  draw_all(tab, trail(["Kestrel", "Loon", "Heron"]))
  draw(tab, "Juniper", "Ivy")
  draw(tab, "Birch", "Elk")
  tab.click("Check my tree")
  wait(2s)
  expect tab.is_visible("Kestrel started it. All they said was")
  expect tab.texts(css(".reveal p")) == ["“MY AUNT SENT PLAIN OAT BARS”"]
  expect stars(tab) == 3 and tab.count(css(".beam")) == 11
  expect not tab.is_visible("That was the last night of camp. Sleep well!")
  tab.click("Next night")
  expect tab.is_visible("Night 25") and tab.is_visible("0 of 4 lights read")
}

const last_arrows = [
  ("Ivy", "Fern"), ("Ivy", "Grouse"), ("Grouse", "Heron"), ("Heron", "Dipper"), ("Dipper", "Cedar"),
  ("Dipper", "Elk"), ("Dipper", "Birch"), ("Birch", "Acorn"), ("Ivy", "Juniper"),
  ("Ivy", "Kestrel"), ("Kestrel", "Loon"),
]

// These are in the order of their rows, once the arrows are drawn.
const last_guesses = [
  ("Ivy", "ALL TIRED CAMPERS FOLDED THEIR SHEETS"),
  ("Dipper", "ALL TIRED GREMLINS FOLDED THEIR VOLCANOES"),
]

fn expect_last_ending(tab: BrowserTab) {
  wait(2s)
  expect tab.is_visible("Ivy started it. All they said was")
  expect tab.texts(css(".reveal p")) == ["“ALL TIRED CAMPERS FOLDED THEIR SHEETS”"]
  expect stars(tab) == 3 and tab.count(css(".beam")) == 11
  expect tab.is_visible("That was the last night of camp. Sleep well!")
  expect not tab.is_visible("Next night") and tab.count(css(".mist")) == 0
}

test "the last night, whose starter is misted, can be played by finger on a phone" {
  set_time_limit(300s)
  tab = open_phone(390, 800)
  for target in ["Night 1", css("[data-night='36']"), "Quick", "Look at Acorn"] { tab.tap(target) }

  for _ in 1..10 {
    wait(11s)
    tab.tap("Next light")
  }

  wait(11s)
  for (teller, listener) in last_arrows {
    tab.tap(pin(teller))
    tab.tap(pin(listener))
  }

  // A tap opens the phone's own list of a place's words, which a test can only type into.
  for (name, text) in last_guesses {
    for i, word in text.split(' ').list() {
      tab.tap(place(name, i + 1))
      expect tab.is_focused(place(name, i + 1)) and chosen(tab) == []
      tab.press("escape")
      tab.type(place(name, i + 1), word)
    }
  }

  expect not tab.overflows_horizontally(css(".sheet"))
  tab.tap("Check my tree")
  expect_last_ending(tab)
}

fn enter(tab: BrowserTab, target: Str, key: Str = "tab") {
  press_until(tab, key, () => tab.is_focused(target))
  tab.press("enter")
}

test "the last night can be played by keyboard alone" {
  set_time_limit(300s)
  tab = open_game()
  tab.resize(1280, 800)
  for target in ["Night 1", css("[data-night='36']"), "Quick"] { enter(tab, target) }

  for _ in 0..10 {
    tab.press("n")
    wait(11s)
  }

  var at = ""
  for name in last_arrows.flat_map(((teller, listener)) => [teller, listener]) {
    enter(tab, pin(name), key: if name < at { "shift+tab" } else { "tab" })
    at = name
  }

  for (name, text) in last_guesses {
    for i, word in text.split(' ').list() {
      press_until(tab, "tab", () => tab.is_focused(place(name, i + 1)))
      press_until(tab, "down", () => tab.value(place(name, i + 1)) == word)
    }
  }

  enter(tab, "Check my tree")
  expect_last_ending(tab)
}

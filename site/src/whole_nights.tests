// Later nights, each played from its first light to its ending.
import test_tabs { css, role, wait }
import ./playing { draw, first_tents, go_to_night, open_game, read_lights }

with test_tabs

test "on the fourth night, an exact copy has to be drawn the right way round" {
  set_time_limit(300s)
  tab = open_game()
  go_to_night(tab, 4)
  read_lights(tab, first_tents + ["Elk", "Fern", "Grouse"])
  expect tab.texts(css(".wording")) == [
    "SMALL DUCKS PASSED RED CANOES",
    "SOME SMALL DUCKS PASSED RED CANOES",
    "SIXTY SMALL DUCKS PASSED RED CANOES",
    "SIXTY GLOWING DUCKS PASSED RED CANOES",
    "SIXTY GLOWING DUCKS PASSED RED CANOES",
    "SIXTY GLOWING DUCKS BOMBED HAUNTED CANOES",
    "SIXTY GLOWING DUCKS PASSED HAUNTED CANOES",
  ]

  draw(tab, "Birch", "Acorn")
  draw(tab, "Birch", "Cedar")
  draw_trail(tab, ["Elk", "Grouse", "Fern"])
  draw(tab, "Elk", "Dipper")
  draw(tab, "Cedar", "Elk")
  expect tab.is_visible("A ridge stands between Cedar and Elk.")
  expect tab.is_disabled("Check my tree")
  tab.click("Hint")
  expect tab.texts(css(".remark"))
    == ["Elk didn't tell Dipper. Their words match, but the message didn't go that way."]

  draw_trail(tab, ["Cedar", "Dipper", "Elk"])
  expect tab.texts(css("mark, del")) == ["SOME", "SIXTY", "GLOWING", "HAUNTED", "BOMBED"]
  tab.click("Check my tree")
  wait(2s)
  expect tab.is_visible("Birch started it. All they said was")
  expect tab.texts(css(".reveal p")) == ["“SOME SMALL DUCKS PASSED RED CANOES”"]
  expect tab.is_visible(role(:img, "2 of 3 stars")) and tab.count(css(".beam")) == 6
  expect tab.count(css(".beam[d='M818 682L1076 640']")) == 1
  tab.click("Next night")
  expect tab.is_visible("Night 5") and tab.is_visible("0 of 8 lights read")
}

test "night 24, with twelve tents and two exact copies, leads on to the mist" {
  set_time_limit(300s)
  tab = open_game()
  go_to_night(tab, 24)
  read_lights(
    tab,
    first_tents + ["Elk", "Fern", "Grouse", "Heron", "Ivy", "Juniper", "Kestrel", "Loon"],
  )
  draw_trail(tab, ["Kestrel", "Juniper", "Grouse", "Fern", "Dipper", "Cedar", "Birch", "Acorn"])
  draw_trail(tab, ["Kestrel", "Loon", "Heron"])
  draw(tab, "Juniper", "Ivy")
  draw(tab, "Birch", "Elk")
  tab.click("Check my tree")
  wait(2s)
  expect tab.is_visible("Kestrel started it. All they said was")
  expect tab.texts(css(".reveal p")) == ["“MY AUNT SENT PLAIN OAT BARS”"]
  expect tab.is_visible(role(:img, "3 of 3 stars")) and tab.count(css(".beam")) == 11
  expect not tab.is_visible("That was the last night of camp. Sleep well!")
  tab.click("Next night")
  expect tab.is_visible("Night 25") and tab.is_visible("0 of 4 lights read")
}

fn draw_trail(tab: test_tabs.BrowserTab, names: [Str]) {
  for i in 1..names.size { draw(tab, names[i - 1], names[i]) }
}

import test_tabs { css, wait }
import ../playing {
  draw, draw_all, first_tents, open_game, read_lights, solve_first_night, true_arrows,
}
import ../showing { remarks, rows, stars }

with test_tabs

test "the right tree reveals who started it and what they said, and then stays as it is" {
  set_time_limit(120s)
  tab = open_game()
  solve_first_night(tab)
  expect tab.is_visible("Cedar started it. All they said was")
  expect tab.is_visible("“TWO DAMP MICE FOUND OUR TOAST”")
  expect stars(tab) == 3 and tab.count(css(".beam")) == 3
  expect tab.attribute(css(".confession"), "transform") == "translate(1078 467)"
  for beam in ["M1078 467L1379 700", "M1379 700L295 601", "M1379 700L588 733"] {
    expect tab.count(css(".beam[d='{beam}']")) == 1
  }

  draw(tab, "Dipper", "Cedar")
  expect rows(tab) == ["Cedar", "Dipper", "Acorn", "Birch"]
}

test "a tree can't be checked until every light is read and every arrow drawn" {
  set_time_limit(120s)
  tab = open_game()
  read_lights(tab, ["Acorn", "Birch", "Cedar"])
  expect tab.is_visible("3 of 4 lights read") and tab.is_disabled("Hint")
  read_lights(tab, ["Dipper"])
  draw(tab, "Dipper", "Acorn")
  draw(tab, "Dipper", "Birch")
  expect tab.is_visible("2 of 3 arrows") and tab.is_disabled("Check my tree")
}

test "a wrong tree and a hint each cost a star, and the tree can then be mended" {
  set_time_limit(120s)
  tab = open_game()
  read_lights(tab, first_tents)
  for listener in ["Acorn", "Birch", "Cedar"] { draw(tab, "Dipper", listener) }

  tab.click("Check my tree")
  expect stars(tab) == 2 and tab.is_disabled("Check my tree")
  tab.click("Hint")
  expect remarks(tab) == [
    "Not quite: 1 arrow is wrong.",
    "Dipper didn't tell Cedar. Rumors only get wilder, so PIRATE wouldn't turn into OUR.",
  ]

  draw(tab, "Cedar", "Dipper")
  expect remarks(tab) == [] and tab.count(css(".reveal")) == 0
  tab.click("Check my tree")
  wait(2s)
  expect stars(tab) == 1 and tab.count(css(".reveal")) == 1
}

test "a double click on Check doesn't skip the ending" {
  set_time_limit(120s)
  tab = open_game()
  read_lights(tab, first_tents)
  draw_all(tab, true_arrows(1))
  tab.double_click("Check my tree")
  wait(2s)
  expect tab.is_visible("Cedar started it. All they said was")
}

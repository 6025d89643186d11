// What a hint or a wrong tree costs, and how long it lasts.
import test_tabs
import ./playing {
  draw, draw_all, first_tents, go_to_night, open_game, open_read_night, read_lights, rub_out,
  start_over, trail,
}
import ./showing { remarks, stars }

with test_tabs

test "a hint stays until its arrow is drawn, and is free the second time" {
  set_time_limit(120s)
  tab = open_game()
  read_lights(tab, first_tents)
  tab.click("Hint")
  expect remarks(tab) == ["Dipper told Birch."] and stars(tab) == 2
  draw(tab, "Cedar", "Dipper")
  tab.reload()
  expect remarks(tab) == ["Dipper told Birch."] and tab.is_disabled("Hint")
  draw(tab, "Dipper", "Birch")
  expect remarks(tab) == []
  rub_out(tab, "Birch")
  expect remarks(tab) == []
  tab.click("Hint")
  expect remarks(tab) == ["Dipper told Birch."] and stars(tab) == 2
  draw(tab, "Dipper", "Birch")
  tab.click("Hint")
  expect remarks(tab) == ["Dipper told Acorn."] and stars(tab) == 1
}

test "a hint against an arrow stays until that's gone, and starting over forgets it" {
  set_time_limit(120s)
  said = "Acorn didn't tell Birch. They differ in 2 words, and a relay changes at most one."
  tab = open_game()
  read_lights(tab, first_tents)
  draw(tab, "Acorn", "Birch")
  tab.click("Hint")
  expect remarks(tab) == [said]
  draw(tab, "Cedar", "Dipper")
  expect remarks(tab) == [said]
  draw(tab, "Dipper", "Birch")
  expect remarks(tab) == [] and stars(tab) == 2

  start_over(tab)
  read_lights(tab, first_tents)
  draw(tab, "Acorn", "Birch")
  expect stars(tab) == 3
  tab.click("Hint")
  expect remarks(tab) == [said] and stars(tab) == 2
}

test "a wrong tree is free to check again, in whatever order it's drawn" {
  set_time_limit(120s)
  arrows = trail(["Cedar", "Dipper", "Acorn", "Birch"])
  tab = open_game()
  read_lights(tab, first_tents)
  draw_all(tab, arrows)
  tab.click("Check my tree")
  expect remarks(tab) == ["Not quite: 1 arrow is wrong."] and stars(tab) == 2
  for (_, listener) in arrows { rub_out(tab, listener) }

  go_to_night(tab, 2)
  go_to_night(tab, 1)
  draw_all(tab, arrows.reversed())
  tab.click("Check my tree")
  expect remarks(tab) == ["Not quite: 1 arrow is wrong."] and stars(tab) == 2
  draw(tab, "Dipper", "Birch")
  tab.click("Check my tree")
  expect tab.is_visible("Next night") and stars(tab) == 2
}

test "a hint that was paid for in one tab is free in another" {
  set_time_limit(120s)
  (first, second) = (open_read_night(1), open_game())
  first.click("Hint")
  expect remarks(second) == ["Dipper told Birch."] and second.is_disabled("Hint")
  draw(second, "Dipper", "Birch")
  rub_out(first, "Birch")
  second.click("Hint")
  expect remarks(first) == ["Dipper told Birch."] and stars(first) == 2
}

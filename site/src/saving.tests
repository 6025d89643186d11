// Her notes outlast a reload, and are shared between tabs.
import test_tabs { css, wait }
import ./playing {
  draw, go_to_night, open_game, open_read_night, read_lights, rub_out, solve_first_night,
  start_over, trail,
}
import ./showing { remarks, stars }

with test_tabs

test "notes outlast a reload, until the player agrees to start over" {
  set_time_limit(120s)
  tab = open_game()
  read_lights(tab, ["Acorn", "Birch"])
  draw(tab, "Acorn", "Birch")
  tab.reload()
  tab.click("Night 1")
  tab.click("Start tonight over")
  tab.click("Cancel")
  tab.click("Close")
  expect tab.is_visible("2 of 4 lights read") and tab.count(css(".arrow")) == 1
  start_over(tab)
  expect tab.is_visible("0 of 4 lights read") and tab.count(css(".arrow")) == 0
}

test "a half-read light outlasts a reload, and another night that's started over" {
  set_time_limit(120s)
  tab = open_game()
  tab.click("Look at Cedar")
  wait(4s)
  tab.click("Show all")
  partial = tab.texts(css(".partial"))
  expect partial.count(text => text.bytes.any(letter => letter is 'A'..='Z')) == 1
  go_to_night(tab, 2)
  start_over(tab)
  tab.reload()
  go_to_night(tab, 1)
  expect tab.texts(css(".partial")) == partial
}

test "two tabs that read at the same time share one notebook" {
  set_time_limit(120s)
  (first, second) = (open_game(), open_game())
  first.click("Look at Acorn")
  second.click("Look at Birch")
  wait(20s)
  expect first.is_visible("2 of 4 lights read") and second.is_visible("2 of 4 lights read")
}

test "a night can be played when nothing can be saved" {
  set_time_limit(120s)
  tab = open_game()
  tab.set_storage_full(true)
  solve_first_night(tab)
  expect tab.is_visible("Next night")
}

test "an older save opens with its letters, arrows, stars, verdict and hint" {
  set_time_limit(120s)
  tab = open_read_night(1, trail(["Cedar", "Dipper", "Acorn", "Birch"]), fields: [
    `"stars":2`,
    `"is_checked":true`,
    `"is_hinted":true`,
  ])

  showing: List<Text> = [
    "Not quite: 1 arrow is wrong.",
    "Acorn didn't tell Birch. They differ in 2 words, and a relay changes at most one.",
  ]

  expect remarks(tab) == showing and stars(tab) == 2 and tab.is_visible("3 of 3 arrows")
  rub_out(tab, "Birch")
  tab.reload()
  draw(tab, "Acorn", "Birch")
  expect remarks(tab) == []
  tab.click("Hint")
  tab.click("Check my tree")
  expect remarks(tab) == showing and stars(tab) == 2
}

test "each tab keeps to its own night, and a reload goes to the one that was chosen last" {
  set_time_limit(120s)
  (first, second) = (open_game(), open_game())
  go_to_night(second, 25)
  expect first.is_visible("Night 1") and second.is_visible("Night 25")
  first.reload()
  expect first.is_visible("Night 25")
}

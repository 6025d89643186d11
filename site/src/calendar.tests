import test_tabs { css, wait }
import ./playing { draw, first_tents, go_to_night, open_game, pin, read_lights, solve_first_night }
import ./showing { stars }

with test_tabs

test "a solved night keeps its stars, and the next begins with an empty notebook" {
  set_time_limit(120s)
  tab = open_game()
  solve_first_night(tab)
  tab.click(pin("Acorn"))
  tab.click("Next night")
  expect tab.is_visible("0 of 6 lights read") and tab.count(css(".arrow, .beam")) == 0
  read_lights(tab, ["Acorn"])
  expect tab.count(css(".pin[aria-pressed=true]")) == 0
  tab.reload()
  tab.click("Night 2")
  expect stars(tab, within: "[data-night='1']") == 3
  expect tab.count(css("dialog .stars")) == 1
  tab.click(css("[data-night='24']"))
  expect tab.count(css(".camp")) == 12
}

test "on the second night, a ridge decides between two tents whose words both fit" {
  set_time_limit(120s)
  tab = open_game()
  tab.click("Night 1")
  tab.click(css("[data-night='2']"))
  read_lights(tab, first_tents + ["Elk", "Fern"])
  draw(tab, "Acorn", "Cedar")
  draw(tab, "Cedar", "Birch")
  draw(tab, "Cedar", "Fern")
  draw(tab, "Dipper", "Elk")
  draw(tab, "Birch", "Dipper")
  expect tab.is_visible("A ridge stands between Birch and Dipper.")
  draw(tab, "Fern", "Dipper")
  tab.click("Check my tree")
  wait(2s)
  expect tab.texts(css(".hearsay")) == ["“SAM HATCHED FANGED LAVA SOCKS”"]
  expect tab.texts(css(".reveal p")) == ["“SAM LOST TWO OLD WOOL SOCKS”"]
}

test "notes outlast a reload, until the player agrees to start over" {
  set_time_limit(120s)
  tab = open_game()
  read_lights(tab, ["Acorn", "Birch"])
  draw(tab, "Acorn", "Birch")
  tab.reload()
  tab.click("Night 1")
  tab.click("Start tonight over")
  tab.click("Cancel")
  tab.click("Close")
  expect tab.is_visible("2 of 4 lights read") and tab.count(css(".arrow")) == 1
  tab.click("Night 1")
  tab.click("Start tonight over")
  tab.click("Start over")
  expect tab.is_visible("0 of 4 lights read") and tab.count(css(".arrow")) == 0
}

test "a half-read light outlasts a reload, and another night that's started over" {
  set_time_limit(120s)
  tab = open_game()
  tab.click("Look at Cedar")
  wait(4s)
  tab.click("Show all")
  partial = tab.texts(css(".partial"))
  expect partial.count(text => text.bytes.any(letter => letter is 'A'..='Z')) == 1
  go_to_night(tab, 2)
  tab.click("Night 2")
  tab.click("Start tonight over")
  tab.click("Start over")
  tab.reload()
  go_to_night(tab, 1)
  expect tab.texts(css(".partial")) == partial
}

test "two tabs that read at the same time share one notebook" {
  set_time_limit(120s)
  (first, second) = (open_game(), open_game())
  first.click("Look at Acorn")
  second.click("Look at Birch")
  wait(20s)
  expect first.is_visible("2 of 4 lights read") and second.is_visible("2 of 4 lights read")
}

test "a night can be played when nothing can be saved" {
  set_time_limit(120s)
  tab = open_game()
  tab.set_storage_full(true)
  solve_first_night(tab)
  expect tab.is_visible("Next night")
}

test "a save that makes no sense starts the game afresh" {
  set_time_limit(120s)
  tab = open_game()
  tab.store(:local, "progress", `{"latest_night": 99}`)
  tab.reload()
  expect tab.is_visible("Night 1")
}

// On night 25, Elk told Cedar, who is misted and told Acorn, Birch and Dipper.
import test_tabs { BrowserTab, css, wait }
import ../playing {
  draw_all, fill_in, go_to_night, open_game, open_read_night, pin, place, read_lights, start_over,
  true_arrows,
}
import ../showing { chosen, guessed, remarks, stars }

with test_tabs

fn offered(tab: BrowserTab, number: Int) -> List<Text> {
  tab.texts(css(".place:nth-child({number}) option"))
}

test "six numbered places start empty, and offer only the words that she has read" {
  set_time_limit(120s)
  tab = open_game()
  go_to_night(tab, 25)
  expect tab.texts(css(".place > span")) == ["1", "2", "3", "4", "5", "6"]
  expect guessed(tab, "Cedar") == "_ _ _ _ _ _" and offered(tab, 6) == ["", "dropped"]
  read_lights(tab, ["Elk"])
  tab.type(place("Cedar", 6), "SPOONS")
  tab.click("Look at Acorn")
  wait(3s)
  expect offered(tab, 6) == ["", "SPOONS", "dropped"]
  wait(7s)
  expect offered(tab, 6) == ["", "COMETS", "SPOONS", "dropped"]
  expect offered(tab, 4) == ["", "JUGGLED", "WIPED", "dropped"]
  expect guessed(tab, "Cedar") == "_ _ _ _ _ SPOONS"
}

test "the row is marked, and marks others, only while all six places are filled" {
  set_time_limit(120s)
  tab = open_read_night(25)
  fill_in(tab, "Cedar", "OUR SLEEPY GUIDE JUGGLED CLEAN SPOONS")
  tab.click(pin("Elk"))
  expect tab.texts(css("[data-version=cedar] .marked")) == ["JUGGLED wild"]
  tab.type(place("Cedar", 6), "")
  expect tab.count(css("[data-version=cedar] :is(mark, del)")) == 0
  tab.press("escape")
  tab.click(pin("Cedar"))
  expect chosen(tab) == ["Cedar"] and tab.count(css("mark, del")) == 0
  tab.type(place("Cedar", 6), "dropped")
  expect tab.texts(css("[data-version=elk] .marked")) == ["WIPED dull", "SPOONS dull"]
  expect stars(tab) == 3
}

test "checking needs every place, guesses outlast a reload, and the right ones lift the mist" {
  set_time_limit(120s)
  tab = open_read_night(25)
  draw_all(tab, true_arrows(25))
  fill_in(tab, "Cedar", "OUR SLEEPY GUIDE WIPED CLEAN")
  expect tab.is_disabled("Check my tree") and tab.is_visible("5 of 6 words")
  tab.reload()
  expect tab.is_visible("4 of 4 arrows")
  expect guessed(tab, "Cedar") == "OUR SLEEPY GUIDE WIPED CLEAN _"
  tab.type(place("Cedar", 6), "COMETS")
  expect tab.count(css(".mist")) == 1
  tab.click("Check my tree")
  expect stars(tab) == 3 and tab.is_visible("Next night")
  expect tab.count(css(".mist, select")) == 0
  expect tab.texts(css("[data-version=cedar] .wording"))
    == ["OUR SLEEPY GUIDE WIPED CLEAN COMETS wild"]
}

test "a verdict and a hint show for a wrong word, and starting over clears the places" {
  set_time_limit(120s)
  tab = open_read_night(25)
  draw_all(tab, true_arrows(25))
  fill_in(tab, "Cedar", "OUR SLEEPY GUIDE WIPED dropped SPOONS")
  tab.click("Check my tree")
  tab.click("Hint")
  tab.reload()
  expect remarks(tab) == ["Not quite: 2 words are wrong.", "Cedar has CLEAN in place 5."]
  tab.type(place("Cedar", 6), "COMETS")
  expect remarks(tab) == ["Cedar has CLEAN in place 5."]
  start_over(tab)
  expect guessed(tab, "Cedar") == "_ _ _ _ _ _"
}

test "a place takes a click or its own keys without choosing the row, and the page's keys work" {
  set_time_limit(120s)
  tab = open_game()
  go_to_night(tab, 25)
  tab.click(place("Cedar", 1))
  tab.press("escape")
  tab.press_in(place("Cedar", 1), "down")
  expect guessed(tab, "Cedar") == "dropped _ _ _ _ _" and chosen(tab) == []
  tab.press("up")
  expect guessed(tab, "Cedar") == "_ _ _ _ _ _" and tab.is_focused(place("Cedar", 1))
  tab.press("n")
  wait(1.5s)
  expect tab.is_visible("Acorn tent")
  tab.press("?")
  expect tab.is_visible("After lights out")
}

test "two tabs fill in one row" {
  set_time_limit(120s)
  (first, second) = (open_read_night(25), open_game())
  first.type(place("Cedar", 1), "OUR")
  second.type(place("Cedar", 2), "SLEEPY")
  expect guessed(first, "Cedar") == guessed(second, "Cedar") == "OUR SLEEPY _ _ _ _"
}

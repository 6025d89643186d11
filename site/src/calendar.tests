import test_tabs { css }
import ./playing { open_game, open_read_night, pin, read_lights, solve_first_night }
import ./showing { chosen, stars }

with test_tabs

test "a solved night keeps its stars, and the next begins with an empty notebook" {
  set_time_limit(120s)
  tab = open_game()
  solve_first_night(tab)
  tab.click(pin("Acorn"))
  tab.click("Next night")
  expect tab.is_visible("0 of 6 lights read") and tab.count(css(".arrow, .beam")) == 0
  read_lights(tab, ["Acorn"])
  expect tab.count(css(".pin[aria-pressed=true]")) == 0
  tab.reload()
  tab.click("Night 2")
  expect stars(tab, within: "[data-night='1']") == 3
  expect tab.count(css("dialog .stars")) == 1
  tab.click(css("[data-night='24']"))
  expect tab.count(css(".camp")) == 12
}

test "a night that isn't solved says how many tents it has" {
  set_time_limit(120s)
  tab = open_game()
  tab.click("Night 1")
  for (night, tents) in [(2, 6), (24, 12), (25, 5), (36, 12)] {
    expect tab.texts(css("[data-night='{night}'] .muted")) == ["{tents} tents"]
  }
}

test "starting over says what it will rub out, and lets go of the chosen tent" {
  set_time_limit(120s)
  (night, lost) = each((25, "messages, guesses, arrows"), (1, "messages, arrows"))
  tab = open_read_night(night)
  tab.click(pin("Cedar"))
  expect chosen(tab) == ["Cedar"]
  tab.click("Night {night}")
  tab.click("Start tonight over")
  expect tab.is_visible("Start night {night} over?")
  expect tab.is_visible("Its {lost} and stars will be rubbed out.")
  tab.click("Start over")
  expect chosen(tab) == []

  // On night 25 Cedar is misted, and has no light to read.
  if night == 1 {
    read_lights(tab, ["Cedar"])
    expect tab.is_visible("1 of 4 lights read") and chosen(tab) == []
  }
}

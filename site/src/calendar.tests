import test_tabs { css }
import ./playing { open_game, pin, read_lights, solve_first_night }
import ./showing { stars }

with test_tabs

test "a solved night keeps its stars, and the next begins with an empty notebook" {
  set_time_limit(120s)
  tab = open_game()
  solve_first_night(tab)
  tab.click(pin("Acorn"))
  tab.click("Next night")
  expect tab.is_visible("0 of 6 lights read") and tab.count(css(".arrow, .beam")) == 0
  read_lights(tab, ["Acorn"])
  expect tab.count(css(".pin[aria-pressed=true]")) == 0
  tab.reload()
  tab.click("Night 2")
  expect stars(tab, within: "[data-night='1']") == 3
  expect tab.count(css("dialog .stars")) == 1
  tab.click(css("[data-night='24']"))
  expect tab.count(css(".camp")) == 12
}

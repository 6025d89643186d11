import test_tabs
import ./playing { open_game, read_lights }

test "sound starts off, and a light can be read with it on" with test_tabs {
  set_time_limit(120s)
  tab = open_game()
  expect tab.attribute("Hear the blinks", "aria-pressed") == "false"
  tab.click("Hear the blinks")
  read_lights(tab, ["Acorn"])
  expect tab.attribute("Hear the blinks", "aria-pressed") == "true"
  expect tab.is_visible("1 of 4 lights read")
}

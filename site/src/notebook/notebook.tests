import test_tabs { BrowserTab, css }
import ../playing { draw_all, open_game, pin, read_lights, true_arrows }

with test_tabs

fn advice(tab: BrowserTab) -> Text { tab.texts(css(".prompt")).join("") }

test "the line under the map says what to do next" {
  set_time_limit(120s)
  read_first = "Read some lights first. Choose a ? to turn your binoculars to it."
  tab = open_game()
  expect advice(tab) == read_first
  read_lights(tab, ["Acorn"])
  expect advice(tab) == read_first
  read_lights(tab, ["Cedar"])
  expect advice(tab) == "Choose a tent to compare it, or drag from it to a tent that it told."
  tab.click(pin("Cedar"))
  expect advice(tab) == "Cedar can see the lit ground. Choose a tent there that it told."
  read_lights(tab, ["Birch", "Dipper"])
  draw_all(tab, true_arrows(1))
  tab.click("Check my tree")
  expect advice(tab) == "You've traced it. Here's how it grew, a word at a time."
}

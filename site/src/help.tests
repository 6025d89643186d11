import test_tabs { css, wait }
import ./playing { open_game, pin }

with test_tabs

test "help opens from its button or its key" {
  tab = open_game()
  tab.click("How to play")
  expect tab.is_visible("After lights out")
  tab.click("Back to the valley")
  expect not tab.is_visible("After lights out")
  tab.press("?")
  expect tab.is_visible("After lights out")
}

test "the keyboard is enough to read lights and draw an arrow" {
  set_time_limit(120s)
  tab = open_game()
  tab.press_in("Quick", "enter")
  for _ in 0..2 {
    tab.press("n")
    wait(9s)
  }

  tab.press_in(pin("Acorn"), "enter")
  tab.press("escape")
  tab.press_in(pin("Birch"), "enter")
  expect tab.count(css(".arrow")) == 0
  tab.press_in(pin("Acorn"), "enter")
  expect tab.count(css(".arrow[data-to=acorn]")) == 1
}

test "N turns to the next light after one was chosen from the list" {
  set_time_limit(120s)
  tab = open_game()
  tab.click(css("[data-version=acorn]"))
  wait(1.5s)
  expect tab.is_visible("Acorn tent")
  tab.press("n")
  wait(1.5s)
  expect tab.is_visible("Birch tent")
}

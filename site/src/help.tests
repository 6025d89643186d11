import test_tabs
import ./playing { open_game }

with test_tabs

test "help opens from its button or its key" {
  tab = open_game()
  tab.click("How to play")
  expect tab.is_visible("After lights out")
  tab.click("Back to the valley")
  expect not tab.is_visible("After lights out")
  tab.press("?")
  expect tab.is_visible("After lights out")
}

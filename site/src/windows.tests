// The game in windows of different sizes.
import test_tabs { BrowserTab, css, open_blank_tab, role }
import ./playing { solve_first_night }

with test_tabs

fn open_phone(width: Int, height: Int) -> BrowserTab {
  tab = open_blank_tab()
  tab.add_touch_screen()
  tab.resize(width, height)
  tab.visit("/")
  tab.set_frame_rate(5)
  tab
}

fn is_in_window(tab: BrowserTab, target: Str, width: Int, height: Int) -> Bool {
  box = tab.bounding_box(target)
  0.0 <= box.x <= F64(width) - box.width and 0.0 <= box.y <= F64(height) - box.height
}

fn expect_controls_in_window(tab: BrowserTab, width: Int, height: Int) {
  expect is_in_window(tab, css(".tally .stars"), width, height)
  expect is_in_window(tab, "Hint", width, height)
  expect is_in_window(tab, "Check my tree", width, height)
}

test "on a phone held sideways, the stars and the buttons show, and a night can be played" {
  set_time_limit(120s)
  (width, height) = each((640, 360), (844, 390))
  tab = open_phone(width, height)
  expect_controls_in_window(tab, width, height)
  solve_first_night(tab)
  expect tab.is_visible("Cedar started it. All they said was")
  expect tab.is_visible(role(:img, "3 of 3 stars"))
    and is_in_window(tab, "Next night", width, height)
}

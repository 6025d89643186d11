import test_tabs { BrowserTab, css, wait }
import ../playing { draw, open_read_night, teller_in_list, whole_row }

with test_tabs

fn eraser(name: Str) -> Text { "Rub out the arrow to {name}" }

// Touches a row halfway down, at some distance from its right edge.
fn touch(tab: BrowserTab, name: Str, from_right: F64, rest: Duration = 0s) {
  box = tab.bounding_box(whole_row(name))
  tab.finger_down(whole_row(name), box.width - from_right, box.height / 2.0)
  wait(rest)
  tab.finger_up()
}

fn chosen(tab: BrowserTab) -> List<Text> { tab.texts(css(".picked b")) }

test "a tap on the bare end of a row chooses it, and a tap on the eraser that then shows rubs out" {
  set_time_limit(120s)
  tab = open_read_night(1, has_touch: true)
  tab.resize(390, 800)
  draw(tab, "Cedar", "Dipper")
  for listener in ["Acorn", "Birch"] { draw(tab, "Dipper", listener) }

  expect not tab.is_visible(eraser("Acorn"))
  touch(tab, "Acorn", 20.0)
  expect tab.is_visible("3 of 3 arrows")
  expect chosen(tab) == ["Acorn"] and tab.is_visible(eraser("Acorn"))
  wait(1s)
  tab.tap(eraser("Acorn"))
  expect tab.is_visible("2 of 3 arrows") and teller_in_list(tab, "Acorn") is none
}

import test_tabs { BrowserTab, css }
import ./playing { draw, first_tents, open_game, open_read_night, pin, read_lights }
import ./showing { refusals }

with test_tabs

// Where each arrow starts and ends. Acorn is at 295 601, Birch at 588 733 and Dipper at 1379 700.
fn shaft(tab: BrowserTab, listener: Str) -> Text {
  path = tab.attribute(css(".arrow[data-to={listener}]"), "d") else ""
  path.split('M').list()[1]
}

test "choosing two tents draws an arrow from the first to the second" {
  set_time_limit(120s)
  tab = open_game()
  read_lights(tab, ["Birch", "Dipper"])
  draw(tab, "Dipper", "Birch")
  expect shaft(tab, "birch") == "1379 700L634 731"
  draw(tab, "Birch", "Dipper")
  expect shaft(tab, "dipper") == "588 733L1333 702" and tab.count(css(".arrow")) == 1
}

test "a chosen tent shows who is hidden from it, and no arrow crosses a ridge" {
  set_time_limit(120s)
  tab = open_game()
  read_lights(tab, first_tents)
  tab.click(pin("Cedar"))
  expect tab.texts(css(".out-of-sight span")) == ["Acorn", "Birch"]

  // The highest crag's left slope throws its shadow straight away from Cedar, which is at 1078 467.
  expect tab.count(css(".shadow[d='M712 450L821 313L-6899 -4313L-8278 32Z']")) == 1
  tab.click("Acorn, behind a ridge")
  expect tab.is_visible("A ridge stands between Cedar and Acorn.")
  expect tab.count(css(".arrow")) == 0
}

test "a circle is refused" {
  set_time_limit(120s)
  tab = open_game()
  read_lights(tab, first_tents)
  draw(tab, "Acorn", "Birch")
  draw(tab, "Birch", "Dipper")
  draw(tab, "Dipper", "Acorn")
  expect tab.is_visible("That would send the rumor round in a circle.")
  expect tab.count(css(".arrow")) == 2
}

test "only the latest refusal shows, until it's dismissed or its time is up" {
  set_time_limit(120s)
  tab = open_read_night(1)
  draw(tab, "Cedar", "Acorn")
  test_tabs.wait(3s)
  draw(tab, "Cedar", "Birch")
  expect refusals(tab) == ["A ridge stands between Cedar and Birch. ×"]
  test_tabs.wait(3s)
  expect refusals(tab).size == 1
  if each(true, false) { tab.click("Dismiss") } else { test_tabs.wait(3s) }
  expect refusals(tab) == []
}

test "choosing a tent twice, or going on to an unread one, draws nothing" {
  set_time_limit(120s)
  tab = open_game()
  read_lights(tab, ["Acorn"])
  draw(tab, "Acorn", each("Acorn", "Birch"))
  expect tab.count(css(".arrow")) == 0 and tab.count(css(".pin[aria-pressed=true]")) == 0
}

test "an arrow can be dragged, and one that's abandoned leaves nothing behind" {
  set_time_limit(120s)
  tab = open_game()
  read_lights(tab, ["Birch"])
  tab.point_at(pin("Birch"), 10.0, 10.0)
  tab.pointer_down()
  tab.point_at(pin("Dipper"), 10.0, 10.0)
  test_tabs.wait(500ms)
  expect tab.count(css(".unfinished")) == 1
  tab.press("escape")
  tab.pointer_up()
  tab.drag(pin("Birch"), css(".hearsay"))
  expect tab.count(css(".arrow")) == 0

  tab.drag(pin("Birch"), pin("Dipper"))
  expect shaft(tab, "dipper") == "588 733L1333 702" and tab.count(css(".arrow")) == 1
  expect tab.count(css(".pin[aria-pressed=true]")) == 0
}

test "a finger draws an arrow too" {
  set_time_limit(120s)
  tab = open_game()
  tab.finger_down(pin("Dipper"), 10.0, 10.0)
  tab.finger_move(css(".sketch-map"), 200.0, 100.0)
  tab.finger_move(pin("Birch"), 10.0, 10.0)
  tab.finger_up()
  expect shaft(tab, "birch") == "1379 700L634 731"
}

test "a second finger doesn't end an arrow that the first is drawing" {
  set_time_limit(120s)
  tab = open_read_night(1)
  tab.finger_down(pin("Dipper"), 10.0, 10.0)
  tab.finger_move(css(".sketch-map"), 200.0, 100.0)
  tab.finger_down(pin("Acorn"), 10.0, 10.0, finger: 2)
  tab.finger_move(pin("Cedar"), 10.0, 10.0, finger: 2)
  tab.finger_up(finger: 2)
  tab.finger_move(pin("Birch"), 10.0, 10.0)
  tab.finger_up()
  expect shaft(tab, "birch") == "1379 700L634 731" and tab.count(css(".arrow")) == 1
}

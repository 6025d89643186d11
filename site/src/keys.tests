import test_tabs { css, wait }
import ./playing { draw, open_game, pin, read_lights, row }

with test_tabs

test "the keyboard is enough to read lights and draw an arrow" {
  set_time_limit(120s)
  tab = open_game()
  tab.press_in("Quick", "enter")
  for _ in 0..2 {
    tab.press("n")
    wait(9s)
  }

  tab.press_in(pin("Acorn"), "enter")
  tab.press("escape")
  tab.press_in(pin("Birch"), "enter")
  expect tab.count(css(".arrow")) == 0
  tab.press_in(pin("Acorn"), "enter")
  expect tab.count(css(".arrow[data-to=acorn]")) == 1
}

test "N turns to the next light after one was chosen from the list" {
  set_time_limit(120s)
  tab = open_game()
  tab.click(row("acorn"))
  wait(1.5s)
  expect tab.is_visible("Acorn tent")
  tab.press("n")
  wait(1.5s)
  expect tab.is_visible("Birch tent")
}

test "the keys that the help lists work wherever the focus is" {
  set_time_limit(240s)
  tab = open_game()
  tab.set_reduced_motion(true)
  read_lights(tab, ["Acorn", "Birch"])
  draw(tab, "Acorn", "Birch")
  tab.click("Slow")
  tab.click(row("birch"))
  tab.focus("Night 1")
  var stops = List<Text>()
  while tab.count(css(":focus")) == 1 and not stops.has(tab.name_of(css(":focus"))) {
    stops.push(tab.name_of(css(":focus")))
    watched = tab.texts(css(".readout strong"))
    tab.press("n")
    expect tab.texts(css(".readout strong")) != watched
    tab.press("?")
    expect tab.is_visible("After lights out")
    tab.press("escape")
    tab.press("tab")
  }

  // The round went through the valley, the map and the list.
  for name in [
    "The valley",
    "Look at Dipper",
    "The rumor's family tree",
    "Rub out the arrow to Birch",
  ] {
    expect stops.has(name)
  }
}

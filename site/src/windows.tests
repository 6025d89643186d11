// The game in windows of different sizes.
import test_tabs { BrowserTab, css }
import ./playing {
  draw, first_tents, open_phone, open_read_night, pin, read_lights, solve_first_night, trail,
}
import ./showing { remarks, stars }

with test_tabs

fn is_in_window(tab: BrowserTab, target: Str, width: Int, height: Int) -> Bool {
  box = tab.bounding_box(target)
  0.0 <= box.x <= F64(width) - box.width and 0.0 <= box.y <= F64(height) - box.height
}

fn expect_controls_in_window(tab: BrowserTab, width: Int, height: Int) {
  expect is_in_window(tab, css(".tally .stars"), width, height)
  expect is_in_window(tab, "Hint", width, height)
  expect is_in_window(tab, "Check my tree", width, height)
}

test "on a phone held sideways, the stars and the buttons show, and a night can be played" {
  set_time_limit(120s)
  (width, height) = each((640, 360), (844, 390))
  tab = open_phone(width, height)
  expect_controls_in_window(tab, width, height)
  solve_first_night(tab)
  expect tab.is_visible("Cedar started it. All they said was")
  expect stars(tab) == 3 and is_in_window(tab, "Next night", width, height)
}

test "on a phone held sideways, a refusal doesn't cover the notebook" {
  set_time_limit(120s)
  (width, height) = each((640, 360), (844, 390))
  tab = open_phone(width, height)
  tab.drag(pin("Cedar"), pin("Acorn"))
  expect tab.is_visible("A ridge stands between Cedar and Acorn.")
  expect not tab.bounding_box(css(".toast")).overlaps(tab.bounding_box(css(".notebook")))
}

test "on a small phone, the notice of lost notes leaves the buttons in sight" {
  set_time_limit(120s)
  (width, height) = each((640, 360), (568, 280), (640, 520), (320, 568))
  tab = open_phone(width, height)
  tab.store(:local, "progress", "oops")
  tab.reload()
  expect is_in_window(tab, "Dismiss", width, height)
  expect_controls_in_window(tab, width, height)
}

// The smallest phone is 320 by 568, and held sideways its browser's bars may leave it 280 high.
fn window_sizes() -> List<(Int, Int)> {
  var sizes = List<(Int, Int)>()
  for width in [320, 390, 568, 600, 640, 659, 660, 700, 844, 1280] {
    for height in [280, 320, 360, 400, 440, 479, 480, 519, 520, 568, 660, 800] {
      if max(width, height) >= 568 { sizes.push((width, height)) }
    }
  }

  sizes
}

test "in a window of any size, the stars and the buttons show, and both halves have room" {
  set_time_limit(240s)
  has_remarks = each(false, true)
  tab = open_phone(1280, 800)
  if has_remarks {
    read_lights(tab, first_tents)
    for listener in ["Acorn", "Birch", "Cedar"] { draw(tab, "Dipper", listener) }

    tab.click("Check my tree")
    tab.click("Hint")
  }

  for (width, height) in window_sizes() {
    tab.resize(width, height)
    expect_controls_in_window(tab, width, height)
    for half in [".lookout", ".notebook"] { expect is_in_window(tab, css(half), width, height) }

    valley = tab.bounding_box(css(".lookout"))
    expect valley.width >= 260.0 and valley.height >= 200.0
    [pace, zoom, moon] = [".pace", ".zoomable-buttons", ".moon"].map(
      it => tab.bounding_box(css(it))
    ) else panic("there are three")
    expect not pace.overlaps(zoom) and not moon.overlaps(pace) and not moon.overlaps(zoom)

    // There's room for three rows of the list, even under a verdict and a hint.
    expect tab.bounding_box(css(".sheet")).height >= 84.0
  }
}

test "on a night of mist, a small phone has room for the buttons and for each place's word" {
  set_time_limit(120s)
  (width, height) = each((568, 280), (320, 568))
  tab = open_read_night(
    36,
    trail(["Ivy", "Grouse", "Heron", "Dipper"]) + trail(["Elk", "Cedar"]),
    fields: [`"is_checked":true`, `"hint":{"did_not_tell":["elk","cedar"]}`],
  )
  tab.resize(width, height)
  expect remarks(tab).size == 2
  expect_controls_in_window(tab, width, height)
  expect tab.bounding_box(css(".sheet")).height >= 84.0
  expect not tab.overflows_horizontally(css(".sheet"))
  places = tab.bounding_boxes(css("select"))
  expect places.size == 12 and places.all(box => box.width >= 82.0)
}

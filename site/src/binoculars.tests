import test_tabs { BrowserTab, becomes_true, css, wait }
import ./playing { go_to_night, light, open_game }
import ./rules/nights { last_night, rumor_for }
import ./rules/rumor { Tent }
import ./showing { middle, spelled }

with test_tabs

test "nothing is read until a light is held, and then it's spelled out a letter at a time" {
  set_time_limit(120s)
  tab = open_game()
  wait(20s)
  tab.click(light("cedar"))
  wait(4s)
  expect 12 < spelled(tab).bytes.count(letter => letter == '_') < 24
  expect tab.is_visible("Hold it there…")
  wait(11s)
  expect spelled(tab) == "TWO DAMP MICE FOUND OUR TOAST"
  expect tab.is_visible("In your notebook")
}

test "looking away keeps what was read, and the rest comes round again" {
  set_time_limit(120s)
  tab = open_game()
  tab.set_reduced_motion(true)
  tab.click(light("cedar"))
  wait(4s)
  partial = spelled(tab)
  tab.click("Show all")
  wait(20s)
  tab.click(light("cedar"))
  expect spelled(tab) == partial and partial.has('_')
  wait(15s)
  expect spelled(tab) == "TWO DAMP MICE FOUND OUR TOAST"
}

test "a hidden tab reads nothing, and goes on reading once it's shown" {
  set_time_limit(120s)
  tab = open_game()
  tab.click("Quick")
  tab.click(light("cedar"))
  wait(2s)
  tab.hide()
  wait(1h)
  tab.show()
  wait(400ms)
  expect 12 < spelled(tab).bytes.count(letter => letter == '_') < 24
  wait(6s)
  expect spelled(tab) == "TWO DAMP MICE FOUND OUR TOAST"
}

test "the dots and dashes of a letter show as it's blinked" {
  set_time_limit(120s)
  tab = open_game()
  tab.click(light("cedar"))
  letter_f = css(".marks i:not(.dash) + i:not(.dash) + i.dash + i:not(.dash)")
  expect becomes_true(30s, () => tab.count(letter_f) == 1)
}

test "a quick pace spells a message sooner" {
  set_time_limit(120s)
  tab = open_game()
  tab.click("Quick")
  tab.click(light("cedar"))
  wait(7s)
  expect spelled(tab) == "TWO DAMP MICE FOUND OUR TOAST"
}

test "the pace outlasts a reload" {
  set_time_limit(120s)
  tab = open_game()
  pressed = css(".pace [aria-pressed=true]")
  expect tab.texts(pressed) == ["Steady"]
  tab.click("Quick")
  tab.reload()
  expect tab.texts(pressed) == ["Quick"]
  tab.click(light("cedar"))
  wait(7s)
  expect spelled(tab) == "TWO DAMP MICE FOUND OUR TOAST"
}

test "the pace can be changed when nothing can be saved" {
  set_time_limit(120s)
  tab = open_game()
  tab.set_storage_full(true)
  tab.click("Slow")
  expect tab.texts(css(".pace [aria-pressed=true]")) == ["Slow"]
}

test "pips point to the unread lights, and Next light goes through them all" {
  set_time_limit(120s)
  tab = open_game()
  playing.read_lights(tab, ["Cedar"])
  for angle in [170, 152, 38] {
    expect tab.count(css(".pip[transform='rotate({angle})']")) == 1
  }

  for name in ["Dipper", "Acorn", "Birch"] {
    tab.click("Next light")
    wait(9s)
    expect tab.is_visible("{name} tent")
  }

  expect not tab.is_visible("Next light") and tab.count(css(".pip")) == 0
}

// Where a tent's light is in the window.
fn lens_of(tab: BrowserTab, name: Str) -> (F64, F64) {
  middle(tab.bounding_box(css("[data-tent={name}] .lens")))
}

fn is_centered(tab: BrowserTab, name: Str) -> Bool {
  (x, y) = lens_of(tab, name)
  (ring_x, ring_y) = middle(tab.bounding_box(css(".ring circle")))
  (x - ring_x).hypot(y - ring_y) < 3.0
}

test "a chosen light ends up in the ring, in a window of any shape" {
  set_time_limit(120s)
  (width, height) = each((1280, 800), (2200, 600), (390, 800), (900, 1400))
  tab = open_game()
  tab.resize(width, height)
  for name in ["acorn", "dipper"] {
    tab.click(light(name))
    wait(1.5s)
    expect is_centered(tab, name)
    tab.click("Show all")
  }
}

// The tents that lie furthest west, east, north and south, each with its night.
fn outermost() -> List<(Int, Tent)> {
  var all = List<(Int, Tent)>()
  for night in 1..=last_night {
    all.append(rumor_for(night).tents.map(tent => (night, tent)))
  }

  across = all.sorted_by(((_, tent)) => tent.site.x)
  down = all.sorted_by(((_, tent)) => tent.site.y)
  [across[0], across[all.size - 1], down[0], down[all.size - 1]]
}

test "the outermost lights of all the nights can be held, in a wide window or a tall one" {
  set_time_limit(120s)
  (width, height) = each((2200, 600), (390, 800))
  tab = open_game()
  tab.resize(width, height)
  for (night, tent) in outermost() {
    go_to_night(tab, night)
    tab.click("Look at {tent.name.title()}")
    wait(1.5s)
    expect is_centered(tab, tent.name.name) and tab.is_visible("{tent.name.title()} tent")
  }
}

test "dragging a light out of the ring stops the reading" {
  set_time_limit(120s)
  tab = open_game()
  tab.click(light("cedar"))
  wait(2s)
  expect tab.is_visible("Cedar tent")
  tab.point_at(css(".lookout"), 300.0, 200.0)
  tab.pointer_down()
  tab.point_at(css(".lookout"), 500.0, 200.0)
  tab.pointer_up()
  expect tab.is_visible("Drag until a light is inside the ring.")
  expect not tab.is_visible("Cedar tent")
}

test "a light can be found by zooming in and sweeping" {
  set_time_limit(120s)
  tab = open_game()
  tab.resize(1280, 800)
  for _ in 0..2 { tab.click("Zoom in") }

  // Cedar is 278 units east of the middle and 83 up, and each press moves by about 40.
  for _ in 0..7 { tab.press_in(css(".zoomable-frame"), "right") }

  expect not tab.is_visible("Cedar tent")
  for _ in 0..2 { tab.press_in(css(".zoomable-frame"), "up") }

  wait(15s)
  expect spelled(tab) == "TWO DAMP MICE FOUND OUR TOAST"
}

test "taking hold of the binoculars stops them from turning by themselves" {
  set_time_limit(120s)
  tab = open_game()
  tab.press("n")
  wait(450ms)
  tab.press_in(css(".zoomable-frame"), "0")
  wait(2s)
  expect tab.is_visible("Choose a light, or zoom in to raise your binoculars.")
}

test "a drag that starts on a tent doesn't count as choosing it" {
  set_time_limit(120s)
  tab = open_game()
  tab.click(light("birch"))
  wait(2s)
  frame = tab.bounding_box(css(".lookout"))
  tab.point_at(css(".lookout"), frame.width / 2.0, frame.height / 2.0)
  tab.pointer_down()
  for step in 1..=10 {
    tab.point_at(css(".lookout"), frame.width / 2.0 + F64(step * 20), frame.height / 2.0)
  }

  tab.pointer_up()
  wait(2s)
  expect tab.is_visible("Drag until a light is inside the ring.")
}

// Drags from the middle of the view, until the light is there or the view will go no further.
fn sweep_to(tab: BrowserTab, name: Str) {
  pane = tab.bounding_box(css(".lookout"))
  (x, y) = (pane.width / 2.0, pane.height / 2.0)
  loop {
    light_at = lens_of(tab, name)
    across = (pane.x + x - light_at.0).clamp(-0.9 * x, 0.9 * x)
    down = (pane.y + y - light_at.1).clamp(-0.9 * y, 0.9 * y)
    if across.hypot(down) < 10.0 { return }
    drag_by(tab, across, down)
    after = lens_of(tab, name)
    if (after.0 - light_at.0).hypot(after.1 - light_at.1) < 1.0 { return }
  }
}

// The pointer rests before it lets go, so the view isn't flung.
fn drag_by(tab: BrowserTab, across: F64, down: F64) {
  pane = tab.bounding_box(css(".lookout"))
  tab.point_at(css(".lookout"), pane.width / 2.0, pane.height / 2.0)
  tab.pointer_down()
  tab.point_at(css(".lookout"), pane.width / 2.0 + across, pane.height / 2.0 + down)
  wait(400ms)
  tab.pointer_up()
}

test "on a small phone held sideways, the first night's farthest light can be dragged into the ring" {
  set_time_limit(120s)
  tab = open_game()
  tab.resize(640, 360)
  for _ in 0..2 { tab.click("Zoom in") }

  sweep_to(tab, "dipper")
  expect tab.is_visible("Dipper tent")
}

test "in a wide window, a nudge doesn't throw a chosen light out of the ring" {
  set_time_limit(120s)
  tab = open_game()
  tab.resize(2200, 600)
  tab.click("Look at Dipper")
  wait(1.5s)
  drag_by(tab, 10.0, 0.0)
  expect tab.is_visible("Dipper tent")
}

// The less the view is magnified, the further from the valley's edge it stops, so these are the
// hardest lights at the hardest scale.
test "once the ring shows, any light can be swept into it, and a chosen one follows the hand" {
  set_time_limit(300s)
  (width, height) = each((1280, 800), (2200, 600), (390, 800), (1000, 1000))
  tab = open_game()
  tab.set_reduced_motion(true)
  tab.resize(width, height)
  for (night, tent) in outermost() {
    go_to_night(tab, night)
    tab.press_in(css(".zoomable-frame"), "0")
    tab.click("Zoom in")

    // Each turn of the wheel magnifies by about a twentieth.
    for _ in 0..20 {
      if tab.count(css(".ring")) == 0 { tab.scroll_by(css(".zoomable-frame"), 0.0, -5.0) }
    }

    sweep_to(tab, tent.name.name)
    expect tab.is_visible("{tent.name.title()} tent")

    tab.click("Look at {tent.name.title()}")
    before = lens_of(tab, tent.name.name)
    drag_by(tab, 8.0, 8.0)
    after = lens_of(tab, tent.name.name)
    expect (after.0 - before.0 - 8.0).hypot(after.1 - before.1 - 8.0) < 1.0
  }
}

test "a sweep can start at the very edge of a wide window" {
  set_time_limit(120s)
  tab = open_game()
  tab.resize(2200, 600)
  tab.click("Zoom in")
  before = lens_of(tab, "birch")
  tab.point_at(css(".lookout"), 5.0, 300.0)
  tab.pointer_down()
  tab.point_at(css(".lookout"), 55.0, 300.0)
  expect (lens_of(tab, "birch").0 - before.0 - 50.0).abs() < 1.0
}

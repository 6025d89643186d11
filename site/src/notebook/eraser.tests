import random
import test_tabs { BrowserTab, css, wait }
import ../playing {
  draw_all, eraser, name_in_list, open_read_night, open_traced_night, put_keys_on, row, rub_out,
  true_arrows, whole_row,
}
import ../showing { chosen, outline, rows }

with test_tabs

// Touches a row halfway down, at some distance from its right edge.
fn touch(tab: BrowserTab, name: Str, from_right: F64, rest: Duration = 0s) {
  box = tab.bounding_box(whole_row(name))
  tab.finger_down(whole_row(name), box.width - from_right, box.height / 2.0)
  wait(rest)
  tab.finger_up()
}

test "a tap on the bare end of a row chooses it, and a tap on the eraser that then shows rubs out" {
  set_time_limit(120s)
  tab = open_read_night(1, has_touch: true)
  tab.resize(390, 800)
  draw_all(tab, true_arrows(1))
  expect not tab.is_visible(eraser("Acorn"))
  touch(tab, "Acorn", 20.0)
  expect tab.is_visible("3 of 3 arrows")
  expect chosen(tab) == ["Acorn"] and tab.is_visible(eraser("Acorn"))
  wait(1s)
  tab.tap(eraser("Acorn"))
  expect tab.is_visible("2 of 3 arrows") and outline(tab).has("Acorn")
}

// Some of the touches come after a press on an eraser that she thought better of.
test "any touch where an eraser goes rubs out if it was showing, and otherwise chooses the row" {
  set_time_limit(300s)
  (night, width, has_touch) = each((4, 390, true), (25, 320, true), (1, 1280, false))
  tab = open_traced_night(night, has_touch: has_touch)
  tab.resize(width, 2000)
  traced = tab.stored(:local, "progress")
  listeners = rows(tab)[1..].list()
  var rng = random.new(night), name = listeners[0], erasures = 0
  for _ in 0..20 {
    if rng.chance(0.3) and tab.is_visible(eraser(name)) {
      tab.finger_down(eraser(name), 10.0, 10.0)
      tab.cancel_touch()
      tab.tap(css(".hearsay"))
    } else if rng.chance(0.6) {
      name = rng.choice(listeners) else panic("every night has listeners")
    }

    wait(1s)
    (was_showing, was_chosen) = (tab.is_visible(eraser(name)), chosen(tab) == [name])
    touch(tab, name, 8.0 + 20.0 * rng.float())
    if was_showing {
      expect outline(tab).has(name) and tab.count(css(".arrow")) == listeners.size - 1
      tab.store(:local, "progress", traced)
      erasures += 1
    } else {
      expect tab.stored(:local, "progress") == traced
      expect (chosen(tab) == [name]) != was_chosen
      expect tab.is_visible(eraser(name)) and tab.is_focused(css("[role=tree]"))
    }
  }

  expect 0 < erasures < 20
}

test "resting a finger on the bare end of a row rubs nothing out" {
  set_time_limit(120s)
  tab = open_traced_night(1, has_touch: true)
  touch(tab, "Acorn", 20.0, rest: each(200ms, 1s))
  expect tab.is_visible("3 of 3 arrows")
}

// Rubbing out moves the rows, so another tent's can take the place of the one that had the focus.
test "however she rubs out any arrow, a key that she presses next rubs out no other" {
  set_time_limit(300s)
  how = each("mouse", "finger", "keys")
  tab = open_traced_night(each(1, 4), has_touch: how == "finger")
  traced = tab.stored(:local, "progress")
  names = rows(tab)
  for i in 1..names.size {
    tab.store(:local, "progress", traced)
    match how {
      "mouse" => rub_out(tab, names[i])
      "finger" => {
        tab.tap(name_in_list(names[i]))
        tab.tap(eraser(names[i]))
      }
      else => {
        put_keys_on(tab, names[i])
        tab.press("tab")
        tab.press("enter")
      }
    }

    wait(1s)
    tab.press("space")
    expect outline(tab).has(names[i]) and tab.count(css(".arrow")) == names.size - 2
  }
}

test "no row moves when an eraser appears" {
  set_time_limit(120s)
  tab = open_read_night(1, [("Birch", "Acorn"), ("Dipper", "Cedar")])
  boxes = tab.bounding_boxes(css(".version"))
  for name in ["Acorn", "Cedar"] {
    tab.hover(row(name))
    expect tab.bounding_boxes(css(".version")) == boxes
    button = tab.bounding_box(eraser(name))
    expect tab.bounding_boxes(css(".wording")).all(words => not words.overlaps(button))
  }
}

import test_tabs { BrowserTab, css }
import ../playing {
  Arrow, draw, fill_in, first_tents, name_in_list, open_game, open_read_night, pin, place,
  read_lights, row, rub_out, trail, true_arrows,
}
import ../rules/nights { last_night }
import ../showing { chosen, outline, refusals, rows }

with test_tabs

test "each version goes under its teller, with the word that changed marked" {
  set_time_limit(120s)
  tab = open_game()
  read_lights(tab, first_tents)
  draw(tab, "Cedar", "Dipper")
  draw(tab, "Dipper", "Birch")
  expect outline(tab) == ["Acorn", "Cedar", "Dipper under Cedar", "Birch under Dipper"]
  expect tab.texts(css("[data-version=dipper] mark")) == ["PIRATE"]
  expect tab.texts(css("[data-version=birch] del")) == ["TWO"]
  expect tab.count(css("mark, del")) == 2

  rub_out(tab, "Birch")
  expect outline(tab).has("Birch") and tab.count(css(".arrow")) == 1
}

test "choosing a row compares every version with it" {
  set_time_limit(120s)
  tab = open_game()
  read_lights(tab, first_tents)
  tab.click(row("cedar"))
  expect tab.texts(css("mark, del")) == ["TROLLS", "PIRATE", "TWO", "PIRATE", "PIRATE"]
  tab.click(pin("Cedar"))
  expect tab.count(css("mark, del")) == 0
}

test "a row can be dragged onto its teller, which gives away nothing that hasn't been read" {
  set_time_limit(120s)
  tab = open_game()
  read_lights(tab, ["Birch"])
  tab.drag(row("birch"), row("cedar"))
  expect tab.is_visible("A ridge stands between Cedar and Birch.")
  tab.drag(row("birch"), row("dipper"))
  expect rows(tab) == ["Acorn", "Cedar", "Dipper", "Birch"]
  expect tab.count(css(".arrow[data-to=birch]")) == 1 and tab.count(css("mark, del")) == 0
  expect tab.texts(css("[data-version=dipper] .partial")) == ["___ ____ ____ _____ ______ _____"]
}

test "the keyboard moves a row under a teller, compares it, and rubs its arrow out" {
  set_time_limit(120s)
  tab = open_game()
  read_lights(tab, ["Birch"])
  tab.press_in(css("[role=tree]"), "down")
  tab.press("alt+shift+right")
  expect outline(tab).has("Birch under Acorn") and tab.count(css(".arrow[data-to=birch]")) == 1
  tab.press("enter")
  expect chosen(tab) == ["Birch"]
  tab.press("escape")
  expect chosen(tab) == []
  tab.press("tab")
  tab.press("enter")
  expect outline(tab).has("Birch") and tab.count(css(".arrow")) == 0
}

test "dropping a row on one that it told turns the arrow round" {
  set_time_limit(120s)
  tab = open_read_night(1)
  draw(tab, "Dipper", "Cedar")
  tab.drag(row("dipper"), row("cedar"))
  expect outline(tab) == ["Acorn", "Birch", "Cedar", "Dipper under Cedar"]
  expect tab.count(css(".arrow")) == 1 and tab.count(css(".arrow[data-to=dipper]")) == 1
}

test "dropping a row on one further under it is refused in the map's words" {
  set_time_limit(120s)
  (dragged, refusal) = each(
    ("dipper", "That would send the rumor round in a circle."),
    ("cedar", "A ridge stands between Birch and Cedar."),
  )
  tab = open_read_night(1)
  draw(tab, "Cedar", "Dipper")
  draw(tab, "Dipper", "Acorn")
  draw(tab, "Acorn", "Birch")
  tab.drag(row(dragged), row("birch"))
  expect tab.is_visible(refusal)
  expect outline(tab) == ["Cedar", "Dipper under Cedar", "Acorn under Dipper", "Birch under Acorn"]
}

// The tree that a drag leaves, and what the page says about it. Then the save is put back.
fn result_of_drag(tab: BrowserTab, from: Str, to: Str) -> (List<Text>, List<Text>) {
  saved = tab.stored(:local, "progress")
  tab.drag(from, to)
  found = (outline(tab), refusals(tab))
  if not found.1.is_empty() { tab.click("Dismiss") }
  tab.store(:local, "progress", saved)
  found
}

test "every arrow has the same result in the list as on the map" {
  set_time_limit(300s)
  (arrows, is_solved): (List<Arrow>, Bool) = each(
    (trail(["Cedar", "Dipper", "Acorn", "Birch"]), false),
    ([("Dipper", "Acorn"), ("Dipper", "Birch"), ("Dipper", "Cedar")], false),
    ([("Birch", "Acorn"), ("Dipper", "Cedar")], false),
    (true_arrows(1), true),
  )
  tab = open_read_night(1, arrows, is_solved: is_solved)
  for teller in first_tents {
    for listener in first_tents {
      if teller == listener { continue }
      on_map = result_of_drag(tab, pin(teller), pin(listener))
      expect result_of_drag(tab, row(listener), row(teller)) == on_map
    }
  }
}

test "on a night of mist too, a row that's dropped on a name has the same result as on the map" {
  set_time_limit(300s)
  tab = open_read_night(25, each(List<Arrow>(), trail(["Elk", "Cedar", "Acorn"])))
  tab.resize(320, 1400)
  names = first_tents[..] + ["Elk"]
  for teller in names {
    for listener in names {
      if teller == listener { continue }
      on_map = result_of_drag(tab, pin(teller), pin(listener))
      expect result_of_drag(tab, name_in_list(listener), name_in_list(teller)) == on_map
    }
  }
}

test "a row can be dropped on any part of a misted row" {
  set_time_limit(120s)
  tab = open_read_night(25)
  tab.resize(1280, 800)
  tab.drag(row("Acorn"), each(css(".misted .partial"), place("Cedar", 6)))
  expect outline(tab) == ["Birch", "Cedar", "Acorn under Cedar", "Dipper", "Elk"]
}

test "a drag into a row's own branch draws nothing if it's canceled, or ends anywhere else" {
  set_time_limit(120s)
  ending = each("escape", "own row", "outside")
  tab = open_read_night(1)
  draw(tab, "Dipper", "Cedar")
  tab.point_at(row("dipper"), 20.0, 12.0)
  tab.pointer_down()
  tab.point_at(row("cedar"), 20.0, 12.0)
  expect tab.texts(css(".version.target b")) == ["Cedar"]
  match ending {
    "escape" => tab.press("escape")
    "own row" => tab.point_at(row("dipper"), 40.0, 12.0)
    else => tab.point_at(row("cedar"), -300.0, 12.0)
  }

  expect tab.count(css(".version.target")) == 0
  tab.pointer_up()
  expect tab.count(css(".arrow[data-to=cedar]")) == 1 and refusals(tab) == []
}

test "Escape cancels any other drag of a row too" {
  set_time_limit(120s)
  tab = open_read_night(1)
  tab.point_at(row("dipper"), 20.0, 12.0)
  tab.pointer_down()
  tab.point_at(row("cedar"), 20.0, 12.0)
  tab.press("escape")
  tab.pointer_up()
  expect tab.count(css(".arrow")) == 0
}

test "a finger turns an arrow round once it has rested on the row, and otherwise only scrolls" {
  set_time_limit(120s)
  (rest, listener) = each((1s, "dipper"), (0s, "cedar"))
  tab = open_read_night(1)
  draw(tab, "Dipper", "Cedar")
  tab.finger_down(row("dipper"), 20.0, 12.0)
  test_tabs.wait(rest)
  tab.finger_move(row("cedar"), 20.0, 12.0)
  tab.finger_up()
  expect tab.count(css(".arrow")) == 1 and tab.count(css(".arrow[data-to={listener}]")) == 1
}

test "a touch that's interrupted draws nothing, and nor does the next tap" {
  set_time_limit(120s)
  tab = open_read_night(1)
  draw(tab, "Dipper", "Cedar")
  tab.finger_down(row("dipper"), 20.0, 12.0)
  test_tabs.wait(1s)
  tab.finger_move(row("cedar"), 20.0, 12.0)
  tab.cancel_touch()
  tab.tap(row("cedar"))
  expect tab.count(css(".arrow[data-to=cedar]")) == 1
}

test "no row moves when an eraser appears" {
  set_time_limit(120s)
  tab = open_read_night(1, [("Birch", "Acorn"), ("Dipper", "Cedar")])
  boxes = tab.bounding_boxes(css(".version"))
  for name in ["Acorn", "Cedar"] {
    tab.hover(row(name))
    expect tab.bounding_boxes(css(".version")) == boxes
    eraser = tab.bounding_box("Rub out the arrow to {name}")
    expect tab.bounding_boxes(css(".wording")).all(words => not words.overlaps(eraser))
  }
}

fn behind_a_ridge(tab: BrowserTab) -> List<Text> { tab.texts(css(".version:has(.behind) b")) }

test "the rows that a chosen tent can't see say so, whether or not they've been read" {
  set_time_limit(120s)
  tab = open_game()
  read_lights(tab, each(first_tents[..], first_tents[2..3]))
  expect not tab.is_visible("behind a ridge")
  boxes = tab.bounding_boxes(css(".version"))
  tab.click(pin("Cedar"))
  expect behind_a_ridge(tab) == ["Acorn", "Birch"]
  expect tab.texts(css(".behind")) == ["behind a ridge", "behind a ridge"]
  expect tab.bounding_boxes(css(".version")) == boxes
  tab.press("escape")
  expect behind_a_ridge(tab) == []
}

test "choosing a tent moves no row, in a window of any shape" {
  set_time_limit(240s)
  (night, arrows) = each(
    (1, List<Arrow>()),
    (14, []),
    (last_night, trail(["Acorn", "Birch", "Cedar", "Dipper", "Elk"])),
  )
  tab = open_read_night(night, arrows)
  if night == last_night {
    fill_in(tab, "Dipper", "dropped SPECTRAL TITANS CONQUERED FORBIDDEN SHEETS")
  }

  names = rows(tab)
  for (width, height) in [(320, 568), (390, 800), (640, 360), (1280, 800), (1920, 1080)] {
    tab.resize(width, height)
    tab.focus(pin("Acorn"))
    boxes = rows_from_map(tab)
    for name in names {
      tab.press_in(pin(name), "enter")
      expect rows_from_map(tab) == boxes
      expect behind_a_ridge(tab).sorted() == tab.texts(css(".out-of-sight span"))
      tab.press("escape")
    }
  }
}

// How far each row is below the map, which doesn't depend on how the sheet is scrolled.
fn rows_from_map(tab: BrowserTab) -> List<(F64, F64)> {
  map = tab.bounding_box(css(".sketch-map"))
  tab.bounding_boxes(css(".version")).map(box => (box.y - map.y, box.height))
}

fn expect_folds_level(tab: BrowserTab, names: [Str]) {
  expect tab.bounding_boxes(css(".tree-arrow svg")).size == names.size
  for name in names {
    label = tab.bounding_box(name_in_list(name))
    fold = tab.bounding_box(
      css("[role=treeitem]:has([data-version={name.lower_ascii()}]) .tree-arrow svg")
    )
    expect (fold.y + fold.height / 2.0 - label.y - label.height / 2.0).abs() <= 1.0
  }
}

test "the arrow that folds a branch is level with its tent's name" {
  set_time_limit(120s)
  (night, is_solved, branches) = each((25, false, ["Elk", "Cedar"]), (1, true, ["Cedar", "Dipper"]))
  tab = open_read_night(
    night,
    true_arrows(night),
    is_solved: is_solved,
    has_touch: each(false, true),
  )
  for (width, height) in [(1280, 800), (390, 800), (320, 568), (1920, 1080)] {
    tab.resize(width, height)
    expect_folds_level(tab, branches)
  }

  // It still folds, and stays level once it has turned.
  tab.click(css("[aria-level='1'] .tree-arrow svg"))
  expect rows(tab) == [branches[0]]
  expect_folds_level(tab, branches[..1])
}

import test_tabs { BrowserTab, css }
import ../playing {
  Arrow, draw, fill_in, first_tents, name_in_list, open_game, open_read_night, pin, read_lights,
  row, rub_out, trail, true_arrows,
}
import ../rules/nights { last_night }
import ../showing { outline, rows }

with test_tabs

test "each version goes under its teller, with the word that changed marked" {
  set_time_limit(120s)
  tab = open_game()
  read_lights(tab, first_tents)
  draw(tab, "Cedar", "Dipper")
  draw(tab, "Dipper", "Birch")
  expect outline(tab) == ["Acorn", "Cedar", "Dipper under Cedar", "Birch under Dipper"]
  expect tab.texts(css("[data-version=dipper] mark")) == ["PIRATE"]
  expect tab.texts(css("[data-version=birch] del")) == ["TWO"]
  expect tab.count(css("mark, del")) == 2

  rub_out(tab, "Birch")
  expect outline(tab).has("Birch") and tab.count(css(".arrow")) == 1
}

test "choosing a row compares every version with it" {
  set_time_limit(120s)
  tab = open_game()
  read_lights(tab, first_tents)
  tab.click(row("cedar"))
  expect tab.texts(css("mark, del")) == ["TROLLS", "PIRATE", "TWO", "PIRATE", "PIRATE"]
  tab.click(pin("Cedar"))
  expect tab.count(css("mark, del")) == 0
}

test "no row moves when an eraser appears" {
  set_time_limit(120s)
  tab = open_read_night(1, [("Birch", "Acorn"), ("Dipper", "Cedar")])
  boxes = tab.bounding_boxes(css(".version"))
  for name in ["Acorn", "Cedar"] {
    tab.hover(row(name))
    expect tab.bounding_boxes(css(".version")) == boxes
    eraser = tab.bounding_box("Rub out the arrow to {name}")
    expect tab.bounding_boxes(css(".wording")).all(words => not words.overlaps(eraser))
  }
}

fn behind_a_ridge(tab: BrowserTab) -> List<Text> { tab.texts(css(".version:has(.behind) b")) }

test "the rows that a chosen tent can't see say so, whether or not they've been read" {
  set_time_limit(120s)
  tab = open_game()
  read_lights(tab, each(first_tents[..], first_tents[2..3]))
  expect not tab.is_visible("behind a ridge")
  boxes = tab.bounding_boxes(css(".version"))
  tab.click(pin("Cedar"))
  expect behind_a_ridge(tab) == ["Acorn", "Birch"]
  expect tab.texts(css(".behind")) == ["behind a ridge", "behind a ridge"]
  expect tab.bounding_boxes(css(".version")) == boxes
  tab.press("escape")
  expect behind_a_ridge(tab) == []
}

test "choosing a tent moves no row, in a window of any shape" {
  set_time_limit(240s)
  (night, arrows) = each(
    (1, List<Arrow>()),
    (14, []),
    (last_night, trail(["Acorn", "Birch", "Cedar", "Dipper", "Elk"])),
  )
  tab = open_read_night(night, arrows)
  if night == last_night {
    fill_in(tab, "Dipper", "dropped SPECTRAL TITANS CONQUERED FORBIDDEN SHEETS")
  }

  names = rows(tab)
  for (width, height) in [(320, 568), (390, 800), (640, 360), (1280, 800), (1920, 1080)] {
    tab.resize(width, height)
    tab.focus(pin("Acorn"))
    boxes = rows_from_map(tab)
    for name in names {
      tab.press_in(pin(name), "enter")
      expect rows_from_map(tab) == boxes
      expect behind_a_ridge(tab).sorted() == tab.texts(css(".out-of-sight span"))
      tab.press("escape")
    }
  }
}

// How far each row is below the map, which doesn't depend on how the sheet is scrolled.
fn rows_from_map(tab: BrowserTab) -> List<(F64, F64)> {
  map = tab.bounding_box(css(".sketch-map"))
  tab.bounding_boxes(css(".version")).map(box => (box.y - map.y, box.height))
}

fn expect_folds_level(tab: BrowserTab, names: [Str]) {
  expect tab.bounding_boxes(css(".tree-arrow svg")).size == names.size
  for name in names {
    label = tab.bounding_box(name_in_list(name))
    fold = tab.bounding_box(
      css("[role=treeitem]:has([data-version={name.lower_ascii()}]) .tree-arrow svg")
    )
    expect (fold.y + fold.height / 2.0 - label.y - label.height / 2.0).abs() <= 1.0
  }
}

test "the arrow that folds a branch is level with its tent's name" {
  set_time_limit(120s)
  (night, is_solved, branches) = each((25, false, ["Elk", "Cedar"]), (1, true, ["Cedar", "Dipper"]))
  tab = open_read_night(
    night,
    true_arrows(night),
    is_solved: is_solved,
    has_touch: each(false, true),
  )
  for (width, height) in [(1280, 800), (390, 800), (320, 568), (1920, 1080)] {
    tab.resize(width, height)
    expect_folds_level(tab, branches)
  }

  // It still folds, and stays level once it has turned.
  tab.click(css("[aria-level='1'] .tree-arrow svg"))
  expect rows(tab) == [branches[0]]
  expect_folds_level(tab, branches[..1])
}

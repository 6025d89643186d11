import test_tabs { BrowserTab, css }
import ../playing {
  Arrow, draw, fill_in, first_tents, open_game, open_read_night, pin, read_lights, row, rub_out,
  trail,
}
import ../rules/nights { last_night }
import ../showing { outline, rows }

with test_tabs

test "each version goes under its teller, with the word that changed marked" {
  set_time_limit(120s)
  tab = open_game()
  read_lights(tab, first_tents)
  draw(tab, "Cedar", "Dipper")
  draw(tab, "Dipper", "Birch")
  expect outline(tab) == ["Acorn", "Cedar", "Dipper under Cedar", "Birch under Dipper"]
  expect tab.texts(css("[data-version=dipper] mark")) == ["PIRATE"]
  expect tab.texts(css("[data-version=birch] del")) == ["TWO"]
  expect tab.count(css("mark, del")) == 2

  rub_out(tab, "Birch")
  expect outline(tab).has("Birch") and tab.count(css(".arrow")) == 1
}

test "choosing a row compares every version with it" {
  set_time_limit(120s)
  tab = open_game()
  read_lights(tab, first_tents)
  tab.click(row("cedar"))
  expect tab.texts(css("mark, del")) == ["TROLLS", "PIRATE", "TWO", "PIRATE", "PIRATE"]
  tab.click(pin("Cedar"))
  expect tab.count(css("mark, del")) == 0
}

fn behind_a_ridge(tab: BrowserTab) -> List<Text> { tab.texts(css(".version:has(.behind) b")) }

test "the rows that a chosen tent can't see say so, whether or not they've been read" {
  set_time_limit(120s)
  tab = open_game()
  read_lights(tab, each(first_tents[..], first_tents[2..3]))
  expect not tab.is_visible("behind a ridge")
  boxes = tab.bounding_boxes(css(".version"))
  tab.click(pin("Cedar"))
  expect behind_a_ridge(tab) == ["Acorn", "Birch"]
  expect tab.texts(css(".behind")) == ["behind a ridge", "behind a ridge"]
  expect tab.bounding_boxes(css(".version")) == boxes
  tab.press("escape")
  expect behind_a_ridge(tab) == []
}

test "choosing a tent moves no row, in a window of any shape" {
  set_time_limit(240s)
  (night, arrows) = each(
    (1, List<Arrow>()),
    (14, []),
    (last_night, trail(["Acorn", "Birch", "Cedar", "Dipper", "Elk"])),
  )
  tab = open_read_night(night, arrows)
  if night == last_night {
    fill_in(tab, "Dipper", "dropped SPECTRAL TITANS CONQUERED FORBIDDEN SHEETS")
  }

  names = rows(tab)
  for (width, height) in [(320, 568), (390, 800), (640, 360), (1280, 800), (1920, 1080)] {
    tab.resize(width, height)
    tab.focus(pin("Acorn"))
    boxes = rows_from_map(tab)
    for name in names {
      tab.press_in(pin(name), "enter")
      expect rows_from_map(tab) == boxes
      expect behind_a_ridge(tab).sorted() == tab.texts(css(".out-of-sight span"))
      tab.press("escape")
    }
  }
}

// How far each row is below the map, which doesn't depend on how the sheet is scrolled.
fn rows_from_map(tab: BrowserTab) -> List<(F64, F64)> {
  map = tab.bounding_box(css(".sketch-map"))
  tab.bounding_boxes(css(".version")).map(box => (box.y - map.y, box.height))
}

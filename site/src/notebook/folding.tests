// Folding a branch, what opens it, and where her keys go afterward. On night 32, Elk and Ivy are
// misted. Fern told both, and Elk's branch has Cedar, Dipper, Acorn and Birch.
import random
import test_tabs { BrowserTab, css }
import ../playing {
  copy_from, copy_menu, draw, fold_arrow, name_in_list, open_read_night, open_traced_night, place,
  true_arrows,
}
import ../rules/nights { rumor_for }
import ../showing { guessed, outline, rows }

with test_tabs

const with_elk_folded: List<Text> = ["Fern", "Elk", "Ivy", "Grouse", "Heron"]

test "filling places and copying leave a branch folded, and her keys in their row" {
  set_time_limit(120s)
  tab = open_traced_night(32)
  copy_from(tab, "Fern", into: "Elk")
  tab.click(fold_arrow("Elk"))
  tab.focus(place("Ivy", 1))
  for key in ["o", "tab", "q", "tab", "d"] {
    tab.press(key)
    expect rows(tab) == with_elk_folded
  }

  expect guessed(tab, "Ivy") == "OUR QUIET DRIVER _ _ _" and tab.is_focused(place("Ivy", 3))
  expect guessed(tab, "Elk") == "OUR QUIET DRIVER PARKED BOTH VANS"
  copy_from(tab, "Heron", into: "Ivy")
  expect guessed(tab, "Ivy") == "OUR QUIET MUMMY PARKED BOTH UFOS"
  expect tab.is_focused(copy_menu("Ivy")) and rows(tab) == with_elk_folded
}

test "a new arrow doesn't leave its tent in a folded branch" {
  set_time_limit(120s)
  tab = open_traced_night(32, except: "Cedar")
  tab.click(fold_arrow("Elk"))
  expect not rows(tab).has("Dipper")
  draw(tab, "Elk", "Cedar")
  expect outline(tab).has("Cedar under Elk")
}

// On each of these nights, a branch can be folded with a misted row still showing.
test "with any branch folded, any change of words moves no row, no focus and no other word" {
  set_time_limit(300s)
  night = each(27, 32, 36)
  tab = open_traced_night(night)
  misted = rumor_for(night).tents.filter(tent => tent.is_misted).map(tent => tent.name.title())
  var rng = random.new(night), changes = 0
  for branch in tab.texts(css("[aria-expanded=true] .version b")) {
    tab.click(fold_arrow(branch))
    showing = rows(tab)
    for name in misted.filter(it => showing.has(it)) {
      others = misted.filter(other => other != name and showing.has(other))
      their_words = others.map(other => guessed(tab, other))
      for change in ["copy", "empty", "choose"] {
        var used = place(name, rng.between(1, 6))
        match change {
          "copy" => {
            used = copy_menu(name)
            tab.press_in(used, "enter")
            for _ in 0..rng.below(4) { tab.press("down") }
            tab.press("enter")
          }
          "empty" => tab.press_in(used, "home")
          else => tab.press_in(used, "down")
        }

        expect rows(tab) == showing and tab.is_focused(used)
        expect others.map(other => guessed(tab, other)) == their_words
        changes += 1
      }
    }

    tab.click(fold_arrow(branch))
  }

  expect changes > 0
}

fn expect_folds_level(tab: BrowserTab, names: [Str]) {
  expect tab.bounding_boxes(css(".tree-arrow svg")).size == names.size
  for name in names {
    label = tab.bounding_box(name_in_list(name))
    fold = tab.bounding_box(fold_arrow(name))
    expect (fold.y + fold.height / 2.0 - label.y - label.height / 2.0).abs() <= 1.0
  }
}

test "the arrow that folds a branch is level with its tent's name" {
  set_time_limit(120s)
  (night, is_solved, branches) = each((25, false, ["Elk", "Cedar"]), (1, true, ["Cedar", "Dipper"]))
  tab = open_read_night(
    night,
    true_arrows(night),
    is_solved: is_solved,
    has_touch: each(false, true),
  )
  for (width, height) in [(1280, 800), (390, 800), (320, 568), (1920, 1080)] {
    tab.resize(width, height)
    expect_folds_level(tab, branches)
  }

  // It still folds, and stays level once it has turned.
  tab.click(fold_arrow(branches[0]))
  expect rows(tab) == [branches[0]]
  expect_folds_level(tab, branches[..1])
}

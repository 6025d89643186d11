// What opens a folded branch, and where her keys go afterward. On night 32, Elk and Ivy are misted.
// Fern told both, and Elk's branch has Cedar, Dipper, Acorn and Birch.
import random
import test_tabs { BrowserTab, css }
import ../playing { copy_from, copy_menu, draw, open_traced_night, place }
import ../rules/nights { rumor_for }
import ../showing { guessed, outline, rows }

with test_tabs

fn fold(tab: BrowserTab, name: Str) {
  tab.click(css("[role=treeitem]:has([data-version={name.lower_ascii()}]) .tree-arrow svg"))
}

const with_elk_folded: List<Text> = ["Fern", "Elk", "Ivy", "Grouse", "Heron"]

test "filling places and copying leave a branch folded, and her keys in their row" {
  set_time_limit(120s)
  tab = open_traced_night(32)
  copy_from(tab, "Fern", into: "Elk")
  fold(tab, "Elk")
  tab.focus(place("Ivy", 1))
  for key in ["o", "tab", "q", "tab", "d"] {
    tab.press(key)
    expect rows(tab) == with_elk_folded
  }

  expect guessed(tab, "Ivy") == "OUR QUIET DRIVER _ _ _" and tab.is_focused(place("Ivy", 3))
  expect guessed(tab, "Elk") == "OUR QUIET DRIVER PARKED BOTH VANS"
  copy_from(tab, "Heron", into: "Ivy")
  expect guessed(tab, "Ivy") == "OUR QUIET MUMMY PARKED BOTH UFOS"
  expect tab.is_focused(copy_menu("Ivy")) and rows(tab) == with_elk_folded
}

test "a new arrow doesn't leave its tent in a folded branch" {
  set_time_limit(120s)
  tab = open_traced_night(32, except: "Cedar")
  fold(tab, "Elk")
  expect not rows(tab).has("Dipper")
  draw(tab, "Elk", "Cedar")
  expect outline(tab).has("Cedar under Elk")
}

// On each of these nights, a branch can be folded with a misted row still showing.
test "with any branch folded, any change of words moves no row, no focus and no other word" {
  set_time_limit(300s)
  night = each(27, 32, 36)
  tab = open_traced_night(night)
  misted = rumor_for(night).tents.filter(tent => tent.is_misted).map(tent => tent.name.title())
  var rng = random.new(night), changes = 0
  for branch in tab.texts(css("[aria-expanded=true] .version b")) {
    fold(tab, branch)
    showing = rows(tab)
    for name in misted.filter(it => showing.has(it)) {
      others = misted.filter(other => other != name and showing.has(other))
      their_words = others.map(other => guessed(tab, other))
      for change in ["copy", "empty", "choose"] {
        var used = place(name, rng.between(1, 6))
        match change {
          "copy" => {
            used = copy_menu(name)
            tab.press_in(used, "enter")
            for _ in 0..rng.below(4) { tab.press("down") }
            tab.press("enter")
          }
          "empty" => tab.press_in(used, "home")
          else => tab.press_in(used, "down")
        }

        expect rows(tab) == showing and tab.is_focused(used)
        expect others.map(other => guessed(tab, other)) == their_words
        changes += 1
      }
    }

    fold(tab, branch)
  }

  expect changes > 0
}

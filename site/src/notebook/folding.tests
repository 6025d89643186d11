// What opens a folded branch, and where her keys go afterward. On night 32, Elk and Ivy are misted.
// Fern told both, and Elk's branch has Cedar, Dipper, Acorn and Birch.
import test_tabs { BrowserTab, css }
import ../playing { draw, open_traced_night, place, teller_in_list }
import ./copy_from { control, copy_from, said }

with test_tabs

fn fold(tab: BrowserTab, name: Str) {
  tab.click(css("[role=treeitem]:has([data-version={name.lower_ascii()}]) .tree-arrow svg"))
}

fn shown(tab: BrowserTab) -> List<Text> { tab.texts(css(".version b")) }

const with_elk_folded: List<Text> = ["Fern", "Elk", "Ivy", "Grouse", "Heron"]

test "filling places and copying leave a branch folded, and her keys in their row" {
  set_time_limit(120s)
  tab = open_traced_night(32)
  copy_from(tab, "Fern", into: "Elk")
  fold(tab, "Elk")
  tab.focus(place("Ivy", 1))
  for key in ["o", "tab", "q", "tab", "d"] {
    tab.press(key)
    expect shown(tab) == with_elk_folded
  }

  expect said(tab, name: "Ivy").trim() == "OUR QUIET DRIVER" and tab.is_focused(place("Ivy", 3))
  expect said(tab, name: "Elk") == "OUR QUIET DRIVER PARKED BOTH VANS"
  copy_from(tab, "Heron", into: "Ivy")
  expect said(tab, name: "Ivy") == "OUR QUIET MUMMY PARKED BOTH UFOS"
  expect tab.is_focused(control("Ivy")) and shown(tab) == with_elk_folded
}

test "a new arrow doesn't leave its tent in a folded branch" {
  set_time_limit(120s)
  tab = open_traced_night(32, except: "Cedar")
  fold(tab, "Elk")
  expect not shown(tab).has("Dipper")
  draw(tab, "Elk", "Cedar")
  expect teller_in_list(tab, "Cedar") == "Elk"
}

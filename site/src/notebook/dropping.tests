// Where a row that's dragged in the list lands.
import test_tabs { BrowserTab, css, role, wait }
import ../playing { open_traced_night, teller_in_list, whole_row }

with test_tabs

type Hand = finger | mouse

// A finger plays on a phone, whose list has to be scrolled into view.
fn fit_window(tab: BrowserTab, hand: Hand) {
  tab.resize(if hand is :finger { 390 } else { 1280 }, 800)
  if hand is :finger { tab.scroll_by(css(".hearsay"), 0.0, 280.0) }
}

fn lift(tab: BrowserTab, hand: Hand, name: Str) {
  label = css("[data-version={name.lower_ascii()}] b")
  if hand is :finger {
    tab.finger_down(label, 20.0, 8.0)
    wait(1s)
  } else {
    tab.point_at(label, 20.0, 8.0)
    tab.pointer_down()
  }
}

fn carry(tab: BrowserTab, hand: Hand, target: Str, x: F64, y: F64) {
  if hand is :finger { tab.finger_move(target, x, y) } else { tab.point_at(target, x, y) }
}

fn let_go(tab: BrowserTab, hand: Hand) {
  if hand is :finger { tab.finger_up() } else { tab.pointer_up() }
}

// `y` is how far below the top of the teller's row it's dropped, over the words.
fn drop_on(tab: BrowserTab, hand: Hand, listener: Str, teller: Str, y: F64) {
  lift(tab, hand, listener)
  carry(tab, hand, whole_row(teller), 220.0, y)
  let_go(tab, hand)
}

fn expect_solved_with_three_stars(tab: BrowserTab) {
  tab.click("Check my tree")
  expect tab.is_visible("Next night") and tab.is_visible(role(:img, "3 of 3 stars"))
}

test "a drop near the top or the bottom of a row is a drop on that tent" {
  set_time_limit(120s)
  hand = each(Hand.finger, Hand.mouse)
  tab = open_traced_night(4, except: "Fern", has_touch: hand is :finger)
  fit_window(tab, hand)
  height = tab.bounding_box(whole_row("Grouse")).height
  drop_on(tab, hand, "Fern", "Grouse", each(2.0, 9.0, height - 2.0))
  expect teller_in_list(tab, "Fern") == "Grouse"
  expect_solved_with_three_stars(tab)
}

test "a true arrow that's dropped on the first line of its teller's words isn't refused" {
  set_time_limit(120s)
  tab = open_traced_night(4, except: "Grouse", has_touch: true)
  fit_window(tab, :finger)
  drop_on(tab, :finger, "Grouse", "Elk", 9.0)
  expect tab.texts(css(".toast")) == []
  expect teller_in_list(tab, "Grouse") == "Elk" and teller_in_list(tab, "Fern") == "Grouse"
}

test "a drop on the top edge of a row rubs out no arrow" {
  set_time_limit(120s)
  (teller, refusals) =
    each(("Dipper", List<Text>()), ("Cedar", ["A ridge stands between Cedar and Birch. ×"]))
  tab = open_traced_night(1)
  drop_on(tab, :mouse, "Birch", teller, 2.0)
  expect tab.texts(css(".toast")) == refusals
  expect teller_in_list(tab, "Birch") == "Dipper" and tab.is_visible("3 of 3 arrows")
}

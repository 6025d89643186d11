// Where a row that's dragged in the list lands.
import random
import test_tabs { BrowserTab, becomes_true, css, wait }
import ../playing { name_in_list, open_traced_night, pin, place, whole_row }
import ../showing { outline, refusals, rows, stars }

with test_tabs

type Hand = finger | mouse

// A finger plays on a phone, whose list has to be scrolled into view.
fn fit_window(tab: BrowserTab, hand: Hand) {
  tab.resize(if hand is :finger { 390 } else { 1280 }, 800)
  if hand is :finger { tab.scroll_by(css(".hearsay"), 0.0, 280.0) }
}

fn lift(tab: BrowserTab, hand: Hand, name: Str) {
  if hand is :finger {
    tab.finger_down(name_in_list(name), 20.0, 8.0)
    wait(1s)
  } else {
    tab.point_at(name_in_list(name), 20.0, 8.0)
    tab.pointer_down()
  }
}

fn carry(tab: BrowserTab, hand: Hand, target: Str, x: F64, y: F64) {
  if hand is :finger { tab.finger_move(target, x, y) } else { tab.point_at(target, x, y) }
}

fn let_go(tab: BrowserTab, hand: Hand) {
  if hand is :finger { tab.finger_up() } else { tab.pointer_up() }
}

// `y` is how far below the top of the teller's row it's dropped, over the words.
fn drop_on(tab: BrowserTab, hand: Hand, listener: Str, teller: Str, y: F64) {
  lift(tab, hand, listener)
  carry(tab, hand, whole_row(teller), 220.0, y)
  let_go(tab, hand)
}

fn expect_solved_with_three_stars(tab: BrowserTab) {
  tab.click("Check my tree")
  expect tab.is_visible("Next night") and stars(tab) == 3
}

test "a drop near the top or the bottom of a row is a drop on that tent" {
  set_time_limit(120s)
  hand = each(Hand.finger, Hand.mouse)
  tab = open_traced_night(4, except: "Fern", has_touch: hand is :finger)
  fit_window(tab, hand)
  height = tab.bounding_box(whole_row("Grouse")).height
  drop_on(tab, hand, "Fern", "Grouse", each(2.0, 9.0, height - 2.0))
  expect outline(tab).has("Fern under Grouse")
  expect_solved_with_three_stars(tab)
}

test "a true arrow that's dropped on the first line of its teller's words isn't refused" {
  set_time_limit(120s)
  tab = open_traced_night(4, except: "Grouse", has_touch: true)
  fit_window(tab, :finger)
  drop_on(tab, :finger, "Grouse", "Elk", 9.0)
  expect refusals(tab) == []
  expect outline(tab).has("Grouse under Elk") and outline(tab).has("Fern under Grouse")
}

test "a drop on the top edge of a row rubs out no arrow" {
  set_time_limit(120s)
  (teller, expected) =
    each(("Dipper", List<Text>()), ("Cedar", ["A ridge stands between Cedar and Birch. ×"]))
  tab = open_traced_night(1)
  drop_on(tab, :mouse, "Birch", teller, 2.0)
  expect refusals(tab) == expected
  expect outline(tab).has("Birch under Dipper") and tab.is_visible("3 of 3 arrows")
}

fn outlined(tab: BrowserTab) -> List<Text> { tab.texts(css(".version.target b")) }

// Her saved notes after some steps, and any refusal, which is then dismissed.
fn result_of(tab: BrowserTab, steps: fn()) -> (Text?, List<Text>) {
  steps()
  said = refusals(tab)
  if not said.is_empty() { tab.click("Dismiss") }
  (tab.stored(:local, "progress"), said)
}

// A point along one side of a row. Half of them are at its very ends.
fn somewhere_along(edit rng: random.Rng, length: F64) -> F64 {
  match rng.below(4) {
    0 => 1.0
    1 => length - 1.0
    else => 1.0 + rng.float() * (length - 2.0)
  }
}

// Each drop starts from the tree that the last one left.
test "any row, dropped on any point of another, has the same result as that arrow on the map" {
  set_time_limit(300s)
  (night, hand, width) = each(
    (1, Hand.mouse, 1280),
    (4, Hand.finger, 390),
    (25, Hand.finger, 320),
    (36, Hand.mouse, 390),
  )
  tab = open_traced_night(night, has_touch: hand is :finger)
  tab.resize(width, 2600)
  var rng = random.new(night)
  for _ in 0..15 {
    [listener, teller] = rng.sample(rows(tab), 2) else panic("two were drawn")
    saved = tab.stored(:local, "progress")
    on_map = result_of(tab, () => tab.drag(pin(teller), pin(listener)))
    tab.store(:local, "progress", saved)

    box = tab.bounding_box(whole_row(teller))
    (x, y) = (somewhere_along(edit rng, box.width), somewhere_along(edit rng, box.height))
    lift(tab, hand, listener)
    carry(tab, hand, whole_row(teller), x, y)
    offered = outlined(tab)
    expect result_of(tab, () => let_go(tab, hand)) == on_map
    expect offered == [teller]
  }
}

test "any row that's dropped on itself or on no row changes nothing" {
  set_time_limit(300s)
  hand = each(Hand.finger, Hand.mouse)
  tab = open_traced_night(1, has_touch: hand is :finger)
  tab.resize(390, 1600)
  untouched = result_of(tab, () => {})
  for name in rows(tab) {
    height = tab.bounding_box(whole_row(name)).height
    last_height = tab.bounding_box(whole_row("Birch")).height
    for (near, x, y) in [
      (name, 220.0, 1.0), (name, 220.0, height - 1.0), ("Cedar", 220.0, -2.0),
      ("Birch", 220.0, last_height + 2.0), ("Birch", 220.0, last_height + 60.0),
      ("Acorn", -8.0, 15.0),
    ] {
      lift(tab, hand, name)
      carry(tab, hand, whole_row(if name == "Acorn" { "Dipper" } else { "Acorn" }), 220.0, 15.0)
      carry(tab, hand, whole_row(near), x, y)
      expect outlined(tab) == []
      expect result_of(tab, () => let_go(tab, hand)) == untouched
    }
  }
}

test "as the list scrolls under a resting pointer, the outline and the drop keep to the pointer" {
  set_time_limit(120s)
  hand = each(Hand.finger, Hand.mouse)
  tab = open_traced_night(24, has_touch: hand is :finger)
  tab.set_frame_rate(30)
  fit_window(tab, hand)
  sheet = tab.bounding_box(css(".sheet"))
  lift(tab, hand, "Kestrel")
  carry(tab, hand, css(".sheet"), 220.0, sheet.height - 10.0)
  first = outlined(tab)
  expect becomes_true(2s, () => outlined(tab) != first)
  [teller] = outlined(tab) else panic("one row is outlined")
  (box, y) = (tab.bounding_box(whole_row(teller)), sheet.y + sheet.height - 10.0)
  expect box.y <= y < box.y + box.height
  in_list = result_of(tab, () => let_go(tab, hand))
  expect in_list == result_of(tab, () => tab.drag(pin(teller), pin("Kestrel")))
}

test "a second finger doesn't drop the row that the first is holding" {
  set_time_limit(120s)
  tab = open_traced_night(4, has_touch: true)
  fit_window(tab, :finger)
  lift(tab, :finger, "Fern")
  tab.finger_move(name_in_list("Fern"), 30.0, 8.0)
  tab.finger_down(name_in_list("Elk"), 20.0, 8.0, finger: 2)
  tab.finger_up(finger: 2)
  tab.finger_up()
  expect outline(tab).has("Fern under Grouse")
  expect_solved_with_three_stars(tab)
}

// The second finger comes down on a part of the list, slides to Elk's name, and lifts. The first
// either rests where it lifted Birch, or has carried it to Dipper.
test "whatever another pointer does in the list, a drag ends as it would have without it" {
  set_time_limit(300s)
  is_carried = each(false, true)
  tab = open_traced_night(25, has_touch: true)
  tab.resize(390, 2600)
  saved = tab.stored(:local, "progress")
  alone = result_of(tab, () => hold_birch(tab, is_carried, () => {}))
  expect (alone == (saved, [])) == not is_carried

  (list, last) = (tab.bounding_box(css("[role=tree]")), tab.bounding_box(whole_row("Dipper")))
  bare_paper = last.y + last.height + 30.0 - list.y
  expect bare_paper < list.height
  for (other, target, y) in [
    (Hand.finger, name_in_list("Elk"), 8.0),
    (Hand.finger, whole_row("Acorn"), 2.0),
    (Hand.finger, whole_row("Birch"), 20.0),
    (Hand.finger, place("Cedar", 1), 8.0),
    (Hand.finger, css("[role=tree]"), bare_paper),
    (Hand.mouse, whole_row("Acorn"), 20.0),
  ] {
    tab.store(:local, "progress", saved)
    expect alone == result_of(tab, () => hold_birch(tab, is_carried, () => {
      if other is :finger {
        tab.finger_down(target, 20.0, y, finger: 2)
        tab.finger_move(name_in_list("Elk"), 30.0, 8.0, finger: 2)
      } else {
        tab.point_at(target, 20.0, y)
        tab.pointer_down()
        tab.point_at(name_in_list("Elk"), 30.0, 8.0)
      }

      expect outlined(tab) == if is_carried { ["Dipper"] } else { [] }
      if other is :finger { tab.finger_up(finger: 2) } else { tab.pointer_up() }
    }))
  }
}

fn hold_birch(tab: BrowserTab, is_carried: Bool, meanwhile: fn()) {
  lift(tab, :finger, "Birch")
  if is_carried { carry(tab, :finger, whole_row("Dipper"), 220.0, 2.0) }
  meanwhile()
  let_go(tab, :finger)
}

// Moving a row of the list, by mouse, by finger or by keys.
import random
import test_tabs { BrowserTab, becomes_true, css, wait }
import ../playing {
  Arrow, draw, eraser, first_tents, fold_arrow, name_in_list, open_game, open_read_night,
  open_traced_night, pin, place, put_keys_on, read_lights, row, trail, true_arrows, whole_row,
}
import ../showing { chosen, middle, outline, refusals, rows, stars }

with test_tabs

type Hand = finger | mouse

// A finger plays on a phone, whose list has to be scrolled into view.
fn fit_window(tab: BrowserTab, hand: Hand) {
  tab.resize(if hand is :finger { 390 } else { 1280 }, 800)
  if hand is :finger { tab.scroll_by(css(".hearsay"), 0.0, 280.0) }
}

fn lift(tab: BrowserTab, hand: Hand, name: Str) {
  if hand is :finger {
    tab.finger_down(name_in_list(name), 20.0, 8.0)
    wait(1s)
  } else {
    tab.point_at(name_in_list(name), 20.0, 8.0)
    tab.pointer_down()
  }
}

fn carry(tab: BrowserTab, hand: Hand, target: Str, x: F64, y: F64) {
  if hand is :finger { tab.finger_move(target, x, y) } else { tab.point_at(target, x, y) }
}

fn let_go(tab: BrowserTab, hand: Hand) {
  if hand is :finger { tab.finger_up() } else { tab.pointer_up() }
}

// `y` is how far below the top of the teller's row it's dropped, over the words.
fn drop_on(tab: BrowserTab, hand: Hand, listener: Str, teller: Str, y: F64) {
  lift(tab, hand, listener)
  carry(tab, hand, whole_row(teller), 220.0, y)
  let_go(tab, hand)
}

// The rows that offer to take a drop.
fn targets(tab: BrowserTab) -> List<Text> { tab.texts(css(".version.target b")) }

data Outcome { notes: Text?, outline: List<Text>, refusals: List<Text> }

// What some steps lead to. Any refusal is then dismissed, and her notes are put back as they were.
fn result_of(tab: BrowserTab, steps: fn()) -> Outcome {
  before = tab.stored(:local, "progress")
  steps()
  outcome = Outcome {
    notes: tab.stored(:local, "progress"),
    outline: outline(tab),
    refusals: refusals(tab),
  }

  if not outcome.refusals.is_empty() { tab.click("Dismiss") }
  tab.store(:local, "progress", before)
  outcome
}

fn result_on_map(tab: BrowserTab, teller: Str, listener: Str) -> Outcome {
  result_of(tab, () => tab.drag(pin(teller), pin(listener)))
}

fn expect_solved_with_three_stars(tab: BrowserTab) {
  tab.click("Check my tree")
  expect tab.is_visible("Next night") and stars(tab) == 3
}

test "a row can be dragged onto its teller, which gives away nothing that hasn't been read" {
  set_time_limit(120s)
  tab = open_game()
  read_lights(tab, ["Birch"])
  tab.drag(row("birch"), row("cedar"))
  expect tab.is_visible("A ridge stands between Cedar and Birch.")
  tab.drag(row("birch"), row("dipper"))
  expect rows(tab) == ["Acorn", "Cedar", "Dipper", "Birch"]
  expect tab.count(css(".arrow[data-to=birch]")) == 1 and tab.count(css("mark, del")) == 0
  expect tab.texts(css("[data-version=dipper] .partial")) == ["___ ____ ____ _____ ______ _____"]
}

test "dropping a row on one that it told turns the arrow round" {
  set_time_limit(120s)
  tab = open_read_night(1)
  draw(tab, "Dipper", "Cedar")
  tab.drag(row("dipper"), row("cedar"))
  expect outline(tab) == ["Acorn", "Birch", "Cedar", "Dipper under Cedar"]
  expect tab.count(css(".arrow")) == 1 and tab.count(css(".arrow[data-to=dipper]")) == 1
}

test "dropping a row on one further under it is refused in the map's words" {
  set_time_limit(120s)
  (dragged, refusal) = each(
    ("dipper", "That would send the rumor round in a circle."),
    ("cedar", "A ridge stands between Birch and Cedar."),
  )
  tab = open_read_night(1)
  draw(tab, "Cedar", "Dipper")
  draw(tab, "Dipper", "Acorn")
  draw(tab, "Acorn", "Birch")
  tab.drag(row(dragged), row("birch"))
  expect tab.is_visible(refusal)
  expect outline(tab) == ["Cedar", "Dipper under Cedar", "Acorn under Dipper", "Birch under Acorn"]
}

test "a row can be dropped on any part of a misted row" {
  set_time_limit(120s)
  tab = open_read_night(25)
  tab.resize(1280, 800)
  tab.drag(row("Acorn"), each(css(".misted .partial"), place("Cedar", 6)))
  expect outline(tab) == ["Birch", "Cedar", "Acorn under Cedar", "Dipper", "Elk"]
}

test "a misted row can be dragged by a place's number, but not by the place itself" {
  set_time_limit(120s)
  (handle, line) =
    each((css(".place:first-child > span"), "Cedar under Elk"), (place("Cedar", 1), "Cedar"))
  tab = open_read_night(25)
  tab.drag(handle, row("Elk"))
  expect outline(tab).has(line)
}

test "a drop near the top or the bottom of a row is a drop on that tent" {
  set_time_limit(120s)
  hand = each(Hand.finger, Hand.mouse)
  tab = open_traced_night(4, except: "Fern", has_touch: hand is :finger)
  fit_window(tab, hand)
  height = tab.bounding_box(whole_row("Grouse")).height
  drop_on(tab, hand, "Fern", "Grouse", each(2.0, 9.0, height - 2.0))
  expect outline(tab).has("Fern under Grouse")
  expect_solved_with_three_stars(tab)
}

test "a drop near the top of a folded row opens its branch, with the dropped row in it" {
  set_time_limit(120s)
  hand = each(Hand.finger, Hand.mouse)
  tab = open_traced_night(4, except: "Acorn", has_touch: hand is :finger)
  fit_window(tab, hand)
  tab.click(fold_arrow("Birch"))
  expect rows(tab) == ["Acorn", "Birch"]
  drop_on(tab, hand, "Acorn", "Birch", 2.0)
  expect rows(tab).size == 7 and outline(tab).has("Acorn under Birch")
  expect tab.is_visible("6 of 6 arrows")
}

test "a true arrow that's dropped on the first line of its teller's words isn't refused" {
  set_time_limit(120s)
  tab = open_traced_night(4, except: "Grouse", has_touch: true)
  fit_window(tab, :finger)
  drop_on(tab, :finger, "Grouse", "Elk", 9.0)
  expect refusals(tab) == []
  expect outline(tab).has("Grouse under Elk") and outline(tab).has("Fern under Grouse")
}

test "a drop on the top edge of a row rubs out no arrow" {
  set_time_limit(120s)
  (teller, expected) =
    each(("Dipper", List<Text>()), ("Cedar", ["A ridge stands between Cedar and Birch. ×"]))
  tab = open_traced_night(1)
  drop_on(tab, :mouse, "Birch", teller, 2.0)
  expect refusals(tab) == expected
  expect outline(tab).has("Birch under Dipper") and tab.is_visible("3 of 3 arrows")
}

test "every arrow has the same result in the list as on the map" {
  set_time_limit(300s)
  (arrows, is_solved): (List<Arrow>, Bool) = each(
    (trail(["Cedar", "Dipper", "Acorn", "Birch"]), false),
    ([("Dipper", "Acorn"), ("Dipper", "Birch"), ("Dipper", "Cedar")], false),
    ([("Birch", "Acorn"), ("Dipper", "Cedar")], false),
    (true_arrows(1), true),
  )
  tab = open_read_night(1, arrows, is_solved: is_solved)
  for teller in first_tents {
    for listener in first_tents {
      if teller == listener { continue }
      on_map = result_on_map(tab, teller, listener)
      expect result_of(tab, () => tab.drag(row(listener), row(teller))) == on_map
    }
  }
}

test "on a night of mist, a row that's dropped on a name has the same result as on the map" {
  set_time_limit(300s)
  tab = open_read_night(25, each(List<Arrow>(), trail(["Elk", "Cedar", "Acorn"])))
  tab.resize(320, 1400)
  names = first_tents[..] + ["Elk"]
  for teller in names {
    for listener in names {
      if teller == listener { continue }
      on_map = result_on_map(tab, teller, listener)
      expect result_of(tab, () => tab.drag(name_in_list(listener), name_in_list(teller))) == on_map
    }
  }
}

// A point along one side of a row. Half of them are at its very ends.
fn somewhere_along(edit rng: random.Rng, length: F64) -> F64 {
  match rng.below(4) {
    0 => 1.0
    1 => length - 1.0
    else => 1.0 + rng.float() * (length - 2.0)
  }
}

// Each drop starts from the tree that the last one left.
test "any row, dropped on any point of another, has the same result as that arrow on the map" {
  set_time_limit(300s)
  (night, hand, width) = each(
    (1, Hand.mouse, 1280),
    (4, Hand.finger, 390),
    (25, Hand.finger, 320),
    (36, Hand.mouse, 390),
  )
  tab = open_traced_night(night, has_touch: hand is :finger)
  tab.resize(width, 2600)
  var rng = random.new(night)
  for _ in 0..15 {
    [listener, teller] = rng.sample(rows(tab), 2) else panic("two were drawn")
    on_map = result_on_map(tab, teller, listener)

    box = tab.bounding_box(whole_row(teller))
    (x, y) = (somewhere_along(edit rng, box.width), somewhere_along(edit rng, box.height))
    lift(tab, hand, listener)
    carry(tab, hand, whole_row(teller), x, y)
    offered = targets(tab)
    expect result_of(tab, () => let_go(tab, hand)) == on_map
    expect offered == [teller]
    tab.store(:local, "progress", on_map.notes)
  }
}

test "a drag draws nothing if Escape cancels it, or it ends on its own row or outside the list" {
  set_time_limit(120s)
  ending = each("escape", "own row", "outside")
  tab = open_read_night(1, each(List<Arrow>(), trail(["Dipper", "Cedar"])))
  before = outline(tab)
  lift(tab, :mouse, "Dipper")
  carry(tab, :mouse, row("Cedar"), 20.0, 12.0)
  expect targets(tab) == ["Cedar"]
  match ending {
    "escape" => tab.press("escape")
    "own row" => carry(tab, :mouse, row("Dipper"), 40.0, 12.0)
    else => carry(tab, :mouse, row("Cedar"), -300.0, 12.0)
  }

  expect targets(tab) == []
  let_go(tab, :mouse)
  expect outline(tab) == before and refusals(tab) == []
}

test "any row that's dropped on itself or on no row changes nothing" {
  set_time_limit(300s)
  hand = each(Hand.finger, Hand.mouse)
  tab = open_traced_night(1, has_touch: hand is :finger)
  tab.resize(390, 1600)
  untouched = result_of(tab, () => {})
  for name in rows(tab) {
    height = tab.bounding_box(whole_row(name)).height
    last_height = tab.bounding_box(whole_row("Birch")).height
    for (near, x, y) in [
      (name, 220.0, 1.0), (name, 220.0, height - 1.0), ("Cedar", 220.0, -2.0),
      ("Birch", 220.0, last_height + 2.0), ("Birch", 220.0, last_height + 60.0),
      ("Acorn", -8.0, 15.0),
    ] {
      lift(tab, hand, name)
      carry(tab, hand, whole_row(if name == "Acorn" { "Dipper" } else { "Acorn" }), 220.0, 15.0)
      carry(tab, hand, whole_row(near), x, y)
      expect targets(tab) == []
      expect result_of(tab, () => let_go(tab, hand)) == untouched
    }
  }
}

test "a row that's behind the notebook's foot takes no drop" {
  set_time_limit(120s)
  tab = open_read_night(24)
  foot = tab.bounding_box(css(".notebook footer"))
  (x, y) = middle(tab.bounding_box(whole_row("Kestrel")))
  expect foot.y < y < foot.y + foot.height
  lift(tab, :mouse, "Acorn")
  carry(tab, :mouse, css(".notebook footer"), x - foot.x, y - foot.y)
  expect targets(tab) == []
  let_go(tab, :mouse)
  expect refusals(tab) == [] and tab.is_visible("0 of 11 arrows")
}

test "as the list scrolls under a resting pointer, the outline and the drop keep to the pointer" {
  set_time_limit(120s)
  hand = each(Hand.finger, Hand.mouse)
  tab = open_traced_night(24, has_touch: hand is :finger)
  tab.set_frame_rate(30)
  fit_window(tab, hand)
  sheet = tab.bounding_box(css(".sheet"))
  lift(tab, hand, "Kestrel")
  carry(tab, hand, css(".sheet"), 220.0, sheet.height - 10.0)
  first = targets(tab)
  expect becomes_true(2s, () => targets(tab) != first)
  [teller] = targets(tab) else panic("one row is outlined")
  (box, y) = (tab.bounding_box(whole_row(teller)), sheet.y + sheet.height - 10.0)
  expect box.y <= y < box.y + box.height
  in_list = result_of(tab, () => let_go(tab, hand))
  expect in_list == result_on_map(tab, teller, "Kestrel")
}

test "a finger turns an arrow round once it has rested on the row, and otherwise only scrolls" {
  set_time_limit(120s)
  (rest, listener) = each((1s, "dipper"), (0s, "cedar"))
  tab = open_read_night(1)
  draw(tab, "Dipper", "Cedar")
  tab.finger_down(row("dipper"), 20.0, 12.0)
  wait(rest)
  tab.finger_move(row("cedar"), 20.0, 12.0)
  tab.finger_up()
  expect tab.count(css(".arrow")) == 1 and tab.count(css(".arrow[data-to={listener}]")) == 1
}

test "a touch that's interrupted draws nothing, and nor does the next tap" {
  set_time_limit(120s)
  tab = open_read_night(1)
  draw(tab, "Dipper", "Cedar")
  tab.finger_down(row("dipper"), 20.0, 12.0)
  wait(1s)
  tab.finger_move(row("cedar"), 20.0, 12.0)
  tab.cancel_touch()
  tab.tap(row("cedar"))
  expect tab.count(css(".arrow[data-to=cedar]")) == 1
}

test "a second finger doesn't drop the row that the first is holding" {
  set_time_limit(120s)
  tab = open_traced_night(4, has_touch: true)
  fit_window(tab, :finger)
  lift(tab, :finger, "Fern")
  tab.finger_move(name_in_list("Fern"), 30.0, 8.0)
  tab.finger_down(name_in_list("Elk"), 20.0, 8.0, finger: 2)
  tab.finger_up(finger: 2)
  tab.finger_up()
  expect outline(tab).has("Fern under Grouse")
  expect_solved_with_three_stars(tab)
}

// The second finger comes down on a part of the list, slides to Elk's name, and lifts. The first
// either rests where it lifted Birch, or has carried it to Dipper.
test "whatever another pointer does in the list, a drag ends as it would have without it" {
  set_time_limit(300s)
  is_carried = each(false, true)
  tab = open_traced_night(25, has_touch: true)
  tab.resize(390, 2600)
  untouched = result_of(tab, () => {})
  alone = result_of(tab, () => hold_birch(tab, is_carried, () => {}))
  expect (alone == untouched) == not is_carried

  (list, last) = (tab.bounding_box(css("[role=tree]")), tab.bounding_box(whole_row("Dipper")))
  bare_paper = last.y + last.height + 30.0 - list.y
  expect bare_paper < list.height
  for (other, target, y) in [
    (Hand.finger, name_in_list("Elk"), 8.0),
    (Hand.finger, whole_row("Acorn"), 2.0),
    (Hand.finger, whole_row("Birch"), 20.0),
    (Hand.finger, place("Cedar", 1), 8.0),
    (Hand.finger, css("[role=tree]"), bare_paper),
    (Hand.mouse, whole_row("Acorn"), 20.0),
  ] {
    expect alone == result_of(tab, () => hold_birch(tab, is_carried, () => {
      if other is :finger {
        tab.finger_down(target, 20.0, y, finger: 2)
        tab.finger_move(name_in_list("Elk"), 30.0, 8.0, finger: 2)
      } else {
        tab.point_at(target, 20.0, y)
        tab.pointer_down()
        tab.point_at(name_in_list("Elk"), 30.0, 8.0)
      }

      expect targets(tab) == if is_carried { ["Dipper"] } else { [] }
      if other is :finger { tab.finger_up(finger: 2) } else { tab.pointer_up() }
    }))
  }
}

fn hold_birch(tab: BrowserTab, is_carried: Bool, meanwhile: fn()) {
  lift(tab, :finger, "Birch")
  if is_carried { carry(tab, :finger, whole_row("Dipper"), 220.0, 2.0) }
  meanwhile()
  let_go(tab, :finger)
}

test "the keyboard moves a row under a teller, compares it, and rubs its arrow out" {
  set_time_limit(120s)
  tab = open_game()
  read_lights(tab, ["Birch"])
  tab.press_in(css("[role=tree]"), "down")
  tab.press("alt+shift+right")
  expect outline(tab).has("Birch under Acorn") and tab.count(css(".arrow[data-to=birch]")) == 1
  tab.press("enter")
  expect chosen(tab) == ["Birch"]
  tab.press("escape")
  expect chosen(tab) == []
  tab.press("tab")
  tab.press("enter")
  expect outline(tab).has("Birch") and tab.count(css(".arrow")) == 0
}

fn move_left(tab: BrowserTab, name: Str) {
  put_keys_on(tab, name)
  tab.press("alt+shift+left")
}

test "the keys move a row out from under its teller, but not across a ridge" {
  set_time_limit(120s)
  tab = open_traced_night(1)
  move_left(tab, "Birch")
  expect tab.is_visible("A ridge stands between Cedar and Birch.")
  expect outline(tab).has("Birch under Dipper")
  move_left(tab, "Dipper")
  expect outline(tab) == ["Cedar", "Dipper", "Acorn under Dipper", "Birch under Dipper"]
  expect tab.is_visible("2 of 3 arrows")
}

test "once the night is solved, no row has an eraser, and neither a drag nor the keys move one" {
  set_time_limit(120s)
  tab = open_traced_night(1)
  tab.hover(row("Birch"))
  expect tab.is_visible(eraser("Birch"))
  expect_solved_with_three_stars(tab)
  solved = result_of(tab, () => {})
  tab.hover(row("Birch"))
  expect not tab.is_visible(eraser("Birch"))
  lift(tab, :mouse, "Birch")
  carry(tab, :mouse, whole_row("Cedar"), 220.0, 15.0)
  expect targets(tab) == []
  expect result_of(tab, () => let_go(tab, :mouse)) == solved
  expect result_of(tab, () => move_left(tab, "Dipper")) == solved
  expect solved.refusals == [] and tab.is_visible("3 of 3 arrows")
}

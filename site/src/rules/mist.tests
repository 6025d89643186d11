import ./answers { answers }
import ./rumor { Name, Tent }
import ./samples { dipper_in_mist, first_night_with_mist, misted, tent }
import ./sight { Crag, Point }

test "night 1 with Dipper misted has one answer" {
  expect is_solvable(dipper_in_mist())
  expect answers(dipper_in_mist())
    == ["Dipper>Acorn, Dipper>Birch, Cedar>Dipper, Dipper: TWO DAMP MICE FOUND PIRATE! TOAST"]
}

test "without Birch it could never be a night, since either word might have changed first" {
  whole = dipper_in_mist()
  named = [Name.cedar, :dipper, :acorn].filter_map(name => whole.tent(name))
  var valley = Rumor(whole.crags, named[0])
  expect valley.relay(0, named[1]) and valley.relay(1, named[2])
  expect not is_solvable(valley)
  expect answers(valley).has("Dipper>Acorn, Cedar>Dipper, Dipper: TWO DAMP TROLLS! FOUND OUR TOAST")
}

test "a misted tent that told nobody might have said many things" {
  valley = first_night_with_mist(:birch)
  expect not is_solvable(valley)
  expect answers(valley).any(answer => answer.contains("UNSEEN"))
}

fn misted_starter(crags: List<Crag> = []) -> Rumor {
  var valley = Rumor(crags, misted(:birch, 0, 0, "TWO DAMP MICE FOUND OUR TOAST"))
  expect valley.relay(0, tent(:acorn, 0, 100, "TWO DAMP TROLLS! FOUND OUR TOAST"))
  valley
}

test "a misted starter is given away by two listeners who changed different words" {
  var valley = misted_starter()
  expect valley.relay(0, tent(:cedar, 100, 0, "TWO DAMP MICE FOUND PIRATE! TOAST"))
  expect is_solvable(valley)
  expect answers(valley) == ["Birch>Acorn, Birch>Cedar, Birch: TWO DAMP MICE FOUND OUR TOAST"]
}

test "two listeners who changed the same word don't show what it was" {
  var valley = misted_starter()
  expect valley.relay(0, tent(:cedar, 100, 0, "TWO DAMP YETIS! FOUND OUR TOAST"))
  expect not is_solvable(valley)
  expect answers(valley).has("Birch>Acorn, Birch>Cedar, Birch: TWO DAMP UNSEEN FOUND OUR TOAST")
}

fn two_misted(crags: List<Crag>) -> Rumor {
  var valley = misted_starter(crags)
  expect valley.relay(0, misted(:dipper, 100, 0, "TWO DAMP MICE FOUND PIRATE! TOAST"))
  expect valley.relay(2, tent(:cedar, 100, 100, "TWO GIANT! MICE FOUND PIRATE! TOAST"))
  expect valley.relay(2, tent(:elk, 110, 110, "- DAMP MICE FOUND PIRATE! TOAST"))
  valley
}

test "two misted tents that could trade parts could never be a night" {
  expect not is_solvable(two_misted([]))
  expect answers(two_misted([])).sorted() == [
    "Birch>Acorn, Dipper>Cedar, Birch>Dipper, Dipper>Elk, "
      + "Birch: TWO DAMP MICE FOUND OUR TOAST, Dipper: TWO DAMP MICE FOUND PIRATE! TOAST",
    "Dipper>Acorn, Dipper>Birch, Birch>Cedar, Birch>Elk, "
      + "Birch: TWO DAMP MICE FOUND PIRATE! TOAST, Dipper: TWO DAMP MICE FOUND OUR TOAST",
  ]
}

test "a ridge tells them apart, and then the one's words give away the other's" {
  crag = Crag {
    left: Point { x: 30, y: 110 },
    peak: Point { x: 50, y: 30 },
    right: Point { x: 70, y: 110 },
  }

  expect is_solvable(two_misted([crag])) and answers(two_misted([crag])).size == 1
}

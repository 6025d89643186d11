import ./samples { dipper_in_mist, first_night_with_mist }

test "a misted tent is named and at its site, but has no words" {
  seen = Scene(dipper_in_mist()).tents
  expect seen.map(tent => tent.name.title()) == ["Acorn", "Birch", "Cedar", "Dipper"]
  expect seen.map(tent => tent.message?.size) == [6, 6, 6, none]
  expect seen[3].site == dipper_in_mist().tent(:dipper)?.site
}

test "the notebook never quotes a misted tent" {
  expect Scene(dipper_in_mist()).hearsay == "TWO DAMP TROLLS FOUND PIRATE TOAST"
  expect Scene(first_night_with_mist(:acorn)).hearsay == "DAMP MICE FOUND PIRATE TOAST"
}

import ./samples { first_night_with_mist, small_valley }

test "a misted tent is named and in its place, but has no words" {
  seen = Scene(small_valley()).tents
  expect seen.map(tent => tent.name.title()) == ["Acorn", "Birch", "Cedar", "Dipper"]
  expect seen.map(tent => tent.message.size) == [6, 6, 6, 0]
  expect seen[3].place == small_valley().tent(:dipper)?.place
}

test "the notebook never quotes a misted tent" {
  expect Scene(small_valley()).hearsay == "TWO DAMP TROLLS FOUND PIRATE TOAST"
  expect Scene(first_night_with_mist(:acorn)).hearsay == "DAMP MICE FOUND PIRATE TOAST"
}

import ./marks { compare }
import ./samples { dipper_in_mist, words }

fn offered(read: [Name], place: Size) -> List<Text> {
  choices(read.filter_map(name => dipper_in_mist().tent(name)?.message), place).map(label)
}

test "a place offers the words that she has read there, alphabetically, and then none" {
  expect offered([], 4) == ["dropped"]
  expect offered([:cedar], 4) == ["OUR", "dropped"]
  expect offered([:acorn, :birch, :cedar], 4) == ["OUR", "PIRATE", "dropped"]

  // Birch dropped the first word, which leaves its others in their places.
  expect offered([:birch], 0) == ["dropped"] and offered([:birch], 1) == ["DAMP", "dropped"]
}

test "her words make a version to compare only while all six places are filled" {
  var tree = Tree()
  for place, word in words("TWO DAMP TROLLS! FOUND OUR TOAST") { tree.guess(:dipper, place, word) }

  cedars = dipper_in_mist().origin().message
  guess = version(tree, :dipper) else panic("every place is filled")
  expect compare(guess, cedars).filter(mark => mark is not :same(_)) == [:wild("TROLLS")]
  tree.guess(:dipper, 5, none)
  expect version(tree, :dipper) is none and places_filled(tree, :dipper) == 5
}

import ./samples { words }
import ./signal { Signal }

test "a transcript shows just the letters caught from that tent" {
  var letters = Letters()
  letters.write(:acorn, 1)
  letters.write(:acorn, 4)
  letters.write(:birch, 0)
  expect letters.transcript(:acorn, words("TWO - MICE")) == "_W_ M___"
}

test "watching for one period reads a whole message, whenever it starts" (start: u32) {
  message = words("TWO - MICE")
  light = Signal("TWO MICE")
  var letters = Letters()
  expect not letters.has_read(:acorn, message)
  letters.watch(:acorn, light, start, Int(start) + light.period())
  expect letters.has_read(:acorn, message)
}

test "an arrow drawn the other way replaces the first" {
  var tree = Tree()
  expect tree.draw(:acorn, :birch) and tree.draw(:birch, :acorn)
  expect tree.teller_of(:acorn) == Name.birch and tree.teller_of(:birch) is none
}

test "an arrow that would close a circle is refused" {
  var tree = Tree()
  expect tree.draw(:acorn, :birch) and tree.draw(:birch, :cedar)
  expect not tree.draw(:cedar, :acorn)
  expect not tree.draw(:elk, :elk)
}

type Few = Int where 0 <= it < 5

test "whatever is drawn, following the arrows back comes to an end" (pairs: List<(Few, Few)>) {
  var tree = Tree()
  for (teller, listener) in pairs {
    _ = tree.draw(Name.all[teller], Name.all[listener])
    var name: Name? = Name.all[listener]
    for _ in 0..5 {
      if name is some(current) { name = tree.teller_of(current) }
    }

    expect name is none
  }
}

test "a circle through all twelve tents is refused" {
  var tree = Tree()
  for i in 1..Name.all.size { expect tree.draw(Name.all[i - 1], Name.all[i]) }

  expect not tree.draw(:loon, :acorn)
}

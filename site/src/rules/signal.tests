fn flashes(signal: Signal, from: Size, until: Size) -> Text {
  List.filled_by(until - from, i => if signal.at(from + i).is_lit { "#" } else { "_" }).join("")
}

test "a light blinks Morse code, rests, and starts again" {
  signal = Signal("AN E")
  once = "____________#_###___###_#______#___"
  expect flashes(signal, 0, 2 * signal.period()) == once + once
}

// The chart that Morse is taught by, in which a dot goes to the left branch and a dash to the
// right.
const chart = "__ETIANMSURWDKGOHVF_L_PJBXCYZQ"

test "each letter's code leads to that letter on the chart" {
  letter = u8(each(65..=90))
  var branch = 1
  for mark in morse(letter).bytes {
    branch = 2 * branch + (if mark == '-' { 1 } else { 0 })
  }

  expect chart[branch] == letter
}

test "a letter is read as its last blink ends" {
  signal = Signal("AN E")
  expect signal.watch(0, 17) == []
  expect signal.watch(17, 18) == [0]
  expect signal.at(13).marks == "." and signal.at(14).marks == ".-"
}

test "someone who joins partway reads the end first, and then the beginning" {
  signal = Signal("AN E")
  expect signal.watch(27, 27 + signal.period()) == [2, 3, 0, 1]
}

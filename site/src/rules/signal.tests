import ./samples { flashes }

test "a light blinks Morse code, rests, and starts again" {
  signal = Signal("AN E")
  once = "____________#_###___###_#______#___"
  expect flashes(signal, 0, 2 * signal.period()) == once + once
}

// The chart that Morse is taught by, in which a dot goes to the left branch and a dash to the
// right.
const chart = "__ETIANMSURWDKGOHVF_L_PJBXCYZQ"

test "each letter's code leads to that letter on the chart" {
  letter = u8(each(65..=90))
  var branch = 1
  for mark in morse(letter).bytes {
    branch = 2 * branch + (if mark == '-' { 1 } else { 0 })
  }

  expect chart[branch] == letter
}

test "a letter is read as its last blink ends" {
  signal = Signal("AN E")
  expect signal.watch(0, 17) == []
  expect signal.watch(17, 18) == [0]
  expect signal.at(13).marks == "." and signal.at(14).marks == ".-"
}

test "someone who joins partway reads the end first, and then the beginning" {
  signal = Signal("AN E")
  expect signal.watch(27, 27 + signal.period()) == [2, 3, 0, 1]
}

// Reads the first whole message, which lies between two rests, from "#" for each lit beat and "_"
// for each dark one.
fn read_morse(flashes: Str) -> Text? {
  [_, whole, _, ..] = flashes.split_text("_".repeat(15)).list() else return none
  var text = ""
  for letter in whole.split_text("___") {
    if letter.is_empty() {
      text.push(' ')
      continue
    }

    var branch = 1
    for blink in letter.split('_') { branch = 2 * branch + try ["#", "###"].find(blink) }

    text.push(try chart.bytes.get(branch))
  }

  text
}

type Letter = u8 where 'A' <= it <= 'Z'
type Letters = List<Letter> where 1 <= it.size <= 10
type Words = List<Letters> where 1 <= it.size <= 6

test "any words can be read back from the blinks, from any time on" (words: Words, start: u32) {
  text = words.map(word => word.map(letter => "{Char(letter)}").join("")).join(" ")
  signal = Signal(text)
  expect read_morse(flashes(signal, start, Int(start) + 2 * signal.period() + 15)) == text
}

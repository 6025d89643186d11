// A message as a flashlight blinks it, in Morse code, over and over. Time is counted in beats.
import ./message { Word, spell }

const codes: List<Text> = [
  ".-", "-...", "-.-.", "-..", ".", "..-.", "--.", "....", "..", ".---", "-.-", ".-..", "--",
  "-.", "---", ".--.", "--.-", ".-.", "...", "-", "..-", "...-", ".--", "-..-", "-.--", "--..",
]

// The dark beats that show where a message ends and starts again.
const rest = 12

pub fn morse(letter: u8) -> Str {
  if letter is 'A'..='Z' { codes[letter - 'A'] } else { "" }
}

// `marks` has the dots and dashes that the current letter has shown so far. The beat after a
// letter's last blink `completes` it, and gives its position in the text.
pub data Beat { is_lit: Bool = false, marks: Text = "", completes: Int? = none }

pub type Signal { pub readonly text: Text, beats: List<Beat> }
  claim @beats.size > 0
  // No letter is left out.
  claim every position in 0..@text.size { @beats.any(beat => beat.completes == position) }

pub fn Signal.new(text: Str) -> Signal {
  claim result.text == text

  var beats = List.filled(rest, Beat {})
  for position in 0..text.size {
    marks = morse(text[position])
    beats.append(blinks(marks))
    beats.push(Beat { marks, completes: position })
    beats.push(Beat { marks })
    beats.push(Beat { marks })
  }

  Signal { text, beats }
}

pub fn signal_for(message: [Word]) -> Signal {
  claim result.text == spell(message)

  Signal(spell(message))
}

// A dot is lit for one beat and a dash for three, with one dark beat between them.
fn blinks(code: Str) -> List<Beat> {
  var beats = List<Beat>()
  for i, mark in code.bytes {
    if i > 0 { beats.push(Beat { marks: code[..i] }) }
    beats.grow_by(if mark == '-' { 3 } else { 1 }, Beat { is_lit: true, marks: code[..i + 1] })
  }

  beats
}

// How many beats it takes to send the message once.
pub fn Signal.period(self) -> Size { @beats.size }

pub fn Signal.at(self, time: Size) -> read Beat { @beats[time % @beats.size] }

// The positions of the letters that someone reads by watching from one time until another.
pub fn Signal.watch(self, from: Size, until: Size) -> List<Int> {
  claim every time in from..until {
    if @at(time).completes is some(position) { result.has(position) }
  }

  claim every position in result {
    any time in from..until { @at(time).completes == position }
  }

  var positions = List<Int>()
  for time in from..until {
    if @at(time).completes is some(position) { positions.push(position) }
  }

  positions
}

// Looking away never loses a clue for good: whenever she looks back, each letter comes round within
// one period.
pub proof fn comes_round_again(signal: Signal, position: Size, now: Size, until: Size) {
  require position < signal.text.size and until == now + signal.period()
  claim any time in now..until { signal.at(time).completes == position }

  // The time to look is the next one at which that letter's beat comes up.
  spec index = signal.beats.find_where(beat => beat.completes == position) else 0
  spec then = now + (index - now).floor_mod(signal.period())
  prove then % signal.period() == index
}

import test_tabs { css, wait }
import ../playing { go_to_night, open_game }
import ../rules/samples { flashes }
import ../rules/signal { Signal }

with test_tabs

test "each light blinks its own tent's words, beat for beat" {
  set_time_limit(240s)
  messages = [
    ("Acorn", "SAM LOST TWO OLD WOOL SOCKS"),
    ("Birch", "SAM LOST OLD LAVA SOCKS"),
    ("Cedar", "SAM LOST TWO OLD LAVA SOCKS"),
    ("Dipper", "SAM LOST FANGED LAVA SOCKS"),
    ("Elk", "SAM HATCHED FANGED LAVA SOCKS"),
    ("Fern", "SAM LOST TWO FANGED LAVA SOCKS"),
  ]

  tab = open_game()
  tab.resize(340, 500)
  go_to_night(tab, 2)

  // At the steady pace that's a frame for each beat, and the longest message takes 275 beats.
  tab.set_frame_rate(20)
  wait(200ms)
  var beats = List<List<Text>>()
  for _ in 0..280 {
    wait(50ms)
    beats.push(tab.texts(css(".camp:has(.lit) .name")))
  }

  for (name, words) in messages {
    seen = beats.map(lit => if lit.has(name) { "#" } else { "_" }).join("")
    expect flashes(Signal(words), 0, 2 * seen.size).contains(seen)
  }
}

import ./samples { small_rumor, tent }

test "a save from the first release reads back, and can be played on" {
  text = `{"latest_night":2,"inquiries":[[2,{"letters":{"caught":[["acorn",[4,0]]]},`
    + `"arrows":{"tellers":[["birch","acorn"],["cedar","acorn"]]},"stars":2,`
    + `"is_checked":true,"is_hinted":false,"is_solved":false}]]}`
  var progress = json.decode<Progress>(text)
  expect progress.latest_night == 2
  expect progress.draw(2, :birch, :dipper)
  progress.check(2, small_rumor())
  notes = progress.notes_on(2)
  expect notes.is_solved and notes.stars == 2
  expect notes.letters.transcript(tent(:acorn, 0, 0, "TWO DAMP MICE")) == "T__ D___ ____"
}

expect one_repeat_reads_a_tent(Progress(), 1, tent(:acorn, 0, 0, "AN - E"), [27, 27, 40, 62])

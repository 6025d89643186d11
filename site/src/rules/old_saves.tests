// Saves from earlier releases, as they were written.
import json
import ./nights { Night }
import ./progress { Progress, from_text, is_readable }
import ./samples { small_rumor, words }
import ./verdict

test "a save from the first release reads back, and can be played on" {
  text = `{"latest_night":2,"inquiries":[[2,{"letters":{"caught":[["acorn",[4,0]]]},`
    + `"arrows":{"tellers":[["birch","acorn"],["cedar","acorn"]]},"stars":2,`
    + `"is_checked":true,"is_hinted":false,"is_solved":false}]]}`
  var progress = json.decode<Progress>(text)
  expect progress.latest_night == 2
  expect progress.draw(2, :birch, :dipper)
  progress.check(2, small_rumor())
  notes = progress.notes_on(2)
  expect notes.is_solved and notes.stars == 2
  expect notes.letters.transcript(:acorn, words("TWO DAMP MICE")) == "T__ D___ ____"
}

test "in an older save, each night's hint and verdict count as paid for" {
  showing = `{"arrows":{"tellers":[["birch","acorn"]]},"stars":3,`
    + `"is_checked":true,"is_hinted":true,"is_solved":false}`
  older = from_text(`{"latest_night":1,"inquiries":[[1,` + showing + `],[2,` + showing + `]]}`)
  var progress = older else panic("the save can't be read")
  night: Night = each(1, 2)
  truth = nights.rumor_for(night)
  said = progress.notes_on(night).hint
  expect said == verdict.Hint.did_not_tell(:acorn, :birch)
  progress.erase(night, :birch)
  progress = from_text(json.encode(progress)) else panic("the save can't be read")
  expect progress.notes_on(night).hint is none
  expect progress.draw(night, :acorn, :birch)
  progress.take_hint(night, truth)
  progress.check(night, truth)
  expect progress.notes_on(night).hint == said and progress.notes_on(night).stars == 3
}

test "a save from before the mist keeps its letters, arrows, verdict, hint and payments" {
  arrows = `{"tellers":[["dipper","cedar"],["acorn","dipper"],["birch","acorn"]]}`
  text = `{"latest_night":24,"inquiries":[[1,{"letters":{"caught":[["cedar",[0,1]]]},"arrows":`
    + arrows
    + `,"stars":3,"is_checked":true,"is_solved":false,`
    + `"hint":{"did_not_tell":["acorn","birch"]},"paid_hints":[{"did_not_tell":["acorn","birch"]}],`
    + `"paid_trees":[`
    + arrows
    + `],"is_hinted":false}]],"has_lost_notes":false}`
  var progress = from_text(text) else panic("the save can't be read")
  truth = nights.rumor_for(1)
  notes = progress.notes_on(1)
  expect progress.latest_night == 24 and notes.is_checked and notes.tree.tellers.size == 3
  expect notes.letters.transcript(:cedar, truth.origin().message).starts_with("TW_ ")
  expect notes.hint == verdict.Hint.did_not_tell(:acorn, :birch)
  progress.erase(1, :birch)
  expect progress.draw(1, :acorn, :birch)
  progress.take_hint(1, truth)
  progress.check(1, truth)
  expect progress.notes_on(1) == notes
}

test "an older hint shows just on the night that had one, and not once that's solved" {
  (fields, shows) = each(
    (`"is_hinted":true`, true),
    (`"is_hinted" : true`, true),
    (`"is_hinted" : false`, false),
    (`"is_hinted":true,"is_solved":true`, false),
  )
  text = `{"inquiries":[[1,{"is_hinted":false}],[2,{` + fields + `}],[99,{"is_hinted":true}]]}`
  opened = from_text(text) else panic("the save can't be read")
  expect is_readable(text) and opened.notes_on(1).hint is none
  expect (opened.notes_on(2).hint is not none) == shows
  expect opened.notes_on(2).paid_hints.size == Int(shows)
}

test "a save whose older flag makes no sense can't be read" {
  text = `{"inquiries":[[1,{"is_hinted":5}]]}`
  expect from_text(text) is none and not is_readable(text)
}

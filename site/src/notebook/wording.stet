import ../rules/marks
import ../rules/message { Word }

// A message, with what differs from another version marked as dull or wild. A word that only the
// other has is struck out.
pub view Wording(words: [Word], other: [Word]) {
  <span class="wording">
    for place, mark in marks.compare(words, other) key place {
      match mark {
        :same(text) => "{text} "
        :dull(text) => <Marked text={text} kind="dull"/>
        :wild(text) => <Marked text={text} kind="wild"/>
        :struck(text) => { <del>{text}</del>" " }
        :gap => {}
      }
    }
  </span>
}

// The kind is spelled out, so it needs no color, and a screen reader reads it with the word.
view Marked(text: Str, kind: Literal) {
  <span class="marked {kind}"><mark>{text}</mark>" "<small>{kind}</small></span>" "
}

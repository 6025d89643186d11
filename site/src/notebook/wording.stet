import ../rules/marks
import ../rules/message { Message, Word }

// A message, with what differs from another version marked as dull or wild. A word that only the
// other has is struck out. It keeps the room to be compared with any of `all`, so that no row moves
// when another tent is chosen.
pub view Wording(words: [Word], other: [Word], all: [Message]) {
  <span class="layers">
    <span class="wording">
      for place, mark in marks.compare(words, other) key place {
        match mark {
          :same(text) => "{text} "
          :dull(text) => <Marked text={text} kind="dull"/>
          :wild(text) => <Marked text={text} kind="wild"/>
          :struck(text) => <Struck text={text}/>
          :gap => {}
        }
      }
    </span>
    for i, version in all key i {
      <span class="room" data-text={filler(words, version)}></span>
    }
  </span>
}

// A marked word has "dull" or "wild" after it in small print, which is no wider than this.
const label_room = "XXXX"

// Plain text that's at least as wide, word for word, as the marked message.
fn filler(words: [Word], other: [Word]) -> Text {
  marks.compare(words, other)
    .filter_map(mark => match mark {
      :same(text) | :struck(text) => some(Text(text))
      :dull(text) | :wild(text) => some("{text}{label_room}")
      :gap => none
    })
    .join(" ")
}

// The kind is spelled out, so it needs no color, and a screen reader reads it with the word.
view Marked(text: Str, kind: Literal) {
  <span class="marked {kind}"><mark>{text}</mark>" "<small>{kind}</small></span>" "
}

// A row's name is plain text, in which the word would otherwise pass for one that the tent sent.
view Struck(text: Str) {
  <del>{text}</del><span class="sr-only">" struck out,"</span>" "
}

import ../rules/message { Word }

// A message, with what differs from another version marked. A word that only the other has is
// struck out.
pub view Wording(words: [Word], other: [Word]) {
  <span class="wording">
    for place, word in words key place {
      if word.spelling() is some(text) {
        if word == other[place] { "{text} " } else { <mark>{text}</mark>" " }
      } else if other[place].spelling() is some(missing) {
        <del>{missing}</del>" "
      }
    }
  </span>
}

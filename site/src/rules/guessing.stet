// The words that she may put in a misted tent's places, and the version that they make.
import ./message { Message, Word }
import ./notes { Tree }
import ./rumor { Name }
import ./stories { words_in_a_story }

// The words that these messages have in one place, alphabetically, and then a dropped one.
pub fn choices(messages: [Message], place: Size) -> List<Word> {
  claim every word: Word {
    result.has(word) == (word is :dropped or any message in messages { message.get(place) == word })
  }

  var words = List<Word>()
  for message in messages {
    if message.get(place) is some(word) and word is not :dropped and not words.has(word) {
      words.push(word)
    }
  }

  words.sort_by(word => label(word))
  words.push(:dropped)
  words
}

// It doesn't say whether a word is dull or wild.
pub fn label(word: Word) -> Text { word.spelling() else "dropped" }

// This is none until she has filled every place.
pub fn version(tree: Tree, name: Name) -> Message? {
  claim (result is none) == any place in 0..words_in_a_story { tree.word_of(name, place) is none }
  claim if result is some(words) {
    words.size == words_in_a_story
      and every place, word in words { tree.word_of(name, place) == word }
  }

  var words = Message()
  for place in 0..words_in_a_story { words.push(try tree.word_of(name, place)) }

  words
}

pub fn places_filled(tree: Tree, name: Name) -> Int {
  List
    .filled_by(words_in_a_story, place => tree.word_of(name, place))
    .count(word => word is not none)
}

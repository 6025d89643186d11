// Why a spelled message can be cut back into its words, and compared by them alone.
part of message

spec fn is_word(text: [u8]) -> Bool {
  text.size > 0 and every letter in text { letter is 'A'..='Z' }
}

proof fn spellings_are_kept(message: [Word]) {
  claim message.filter_map(word => word.spelling()) == kept_words(message)
  claim every word in kept_words(message) { is_word(word) }

  if message.size > 0 { spellings_are_kept(message[..message.size - 1]) }
}

spec fn sent(message: [Word]) -> [Word] { message.filter(word => word is not :dropped) }

spec fn is_one_change(before: [Word], after: [Word]) -> Bool {
  before == after or any place in 0..before.size {
    before[place] is :plain(_)
      and (after == before.without(place)
        or (after.size == before.size
          and after[place] is :wild(_)
          and after == before.with_item_at(place, after[place])))
  }
}

spec fn line_up(words: [Word], texts: [[u8]], wild: [[u8]]) -> Bool {
  words.size == texts.size and every place, word in words {
    match word {
      :plain(text) => text.bytes == texts[place] and not wild.has(texts[place])
      :wild(text) => text.bytes == texts[place] and wild.has(texts[place])
      :dropped => false
    }
  }
}

proof fn sent_words_line_up(message: [Word], wild: [[u8]]) {
  require sorts_rightly(wild, message)
  claim line_up(sent(message), kept_words(message), wild)

  if message.size > 0 { sent_words_line_up(message[..message.size - 1], wild) }
}

proof fn changes_line_up(
  before: [Word],
  after: [Word],
  heard: [[u8]],
  repeated: [[u8]],
  wild: [[u8]],
) {
  require line_up(before, heard, wild) and line_up(after, repeated, wild)
  claim is_one_change(before, after) == reads_as_relay(heard, repeated, wild)
}

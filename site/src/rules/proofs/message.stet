// Why a spelled message can be cut back into its words.
part of message

proof fn spellings_are_kept(message: [Word]) {
  claim message.filter_map(word => word.spelling()) == kept_words(message)
  claim every word in kept_words(message) { word.size > 0 and not word.has(' ') }

  if message.size > 0 { spellings_are_kept(message[..message.size - 1]) }
}

proof fn reads_back(words: [[u8]]) {
  require every word in words { word.size > 0 and not word.has(' ') }
  claim words_in(words.join(" ")) == words

  if words.size > 1 {
    reads_back(words[..words.size - 1])
    parts_join(words[..words.size - 1].join(" "), ' ', words[words.size - 1])
  }
}

test "no word comes twice in a story, so it's always plain which one was changed" {
  story = (stories + misty_stories)[each(0..20)]
  expect story.size == words_in_a_story
  all = story.flat_map(slot => slot.wild + [slot.plain])
  expect Set.of(all).size == all.size
  expect all.all(word => word.size > 0 and word.bytes.all(letter => letter is 'A'..='Z'))
}

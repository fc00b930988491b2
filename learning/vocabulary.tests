test "words are sorted, and rare ones are left out" {
  vocabulary = Vocabulary.new(Map.of_pairs([("walks", 2), ("wlak", 1), ("talk", 7)]), 2)
  expect vocabulary.words.keys() == ["talk", "walks"] and vocabulary.counts == [7, 2]
  expect vocabulary.count_of("walks") == 2 and vocabulary.count_of("wlak") == 0
}

test "words are sorted, and rare ones are left out" {
  vocabulary = Vocabulary.new(Map.of_pairs([("walks", 2), ("wlak", 1), ("talk", 7)]), 2)
  expect vocabulary.words.keys() == ["talk", "walks"] and vocabulary.counts == [7, 2]
  expect vocabulary.count_of("walks") == 2 and vocabulary.count_of("wlak") == 0
}

test "a joined word has at least the minimum count" {
  counts = Map<Text, Int>.of_pairs([("plot", 1), ("lawn", 2), ("garden", 7)])
  vocabulary = Vocabulary.new(counts, 3, Set.of(["yard", "plot", "garden"]))
  expect vocabulary.words.keys() == ["garden", "plot", "yard"] and vocabulary.counts == [7, 3, 3]
}

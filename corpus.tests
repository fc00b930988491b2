// With these beside it, a word is in a document that's long enough to be recorded.
const others: List<Text> = List.filled_by(31, at => "{at}")

fn long_document(words: List<Str>) -> List<Str> { words + others.map(word => word[..]) }

test "a word's counts are added up" {
  var corpus = Corpus.new()
  corpus.add_word("walk", 2)
  corpus.add_word("Walk")
  corpus.add_word("walk", 3)
  expect corpus.counts == Map.of_pairs([("walk", 5), ("Walk", 1)])
}

test "a word that's refused changes nothing" {
  var corpus = Corpus.new()
  corpus.add_word("the", Int.max_value())
  expect corpus.add_word("") fails :empty_word
  expect corpus.add_word("walk", -1) fails :negative_count("walk")
  expect corpus.add_word("walk", 1) fails :counts_too_large
  expect corpus.add_document(["walk"]) fails :counts_too_large
  expect corpus.add_occurrences(["walk", ""]) fails :empty_word
  expect corpus.add_document(long_document(["walk"])) fails :counts_too_large
  expect corpus.add_occurrences(long_document(["walk", ""])) fails :empty_word
  expect corpus.counts.keys() == ["the"] and corpus.occurrences == Occurrences()
}

test "a document with an empty word is refused whole" {
  var corpus = Corpus.new()
  expect corpus.add_document(["walk", "", "walks"]) fails :empty_word
  expect corpus.add_document(long_document(["walk", "", "walks"])) fails :empty_word
  expect corpus == Corpus.new()
}

test "a word can't be separated from itself or from nothing" {
  var corpus = Corpus.new()
  expect corpus.separate("news", "news") fails :same_word("news")
  expect corpus.separate("news", "") fails :empty_word
  expect corpus.separations.is_empty()
}

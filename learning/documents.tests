// Adds a document that has these words, and a number of different ones beside them.
fn Occurrences.add_padded(edit self, words: List<Str>, other_count: Size) {
  others = List.filled_by(other_count, at => "{at}")
  @add_document(words + others.map(word => word[..]))
}

test "a word is in a document once, however often it's used there" {
  var occurrences = Occurrences.new()
  occurrences.add_padded(["new", "old", "new"], 30)
  occurrences.add_padded(["news", "new"], 30)
  expect occurrences.documents_of["new"] == [0, 1] and occurrences.documents_of["news"] == [1]
  expect occurrences.rooms == [31, 31]
}

test "a document needs 32 different words" {
  var occurrences = Occurrences.new()
  occurrences.add_padded("new new".words().list().first_items(each(0, 1, 2)), each(0, 1, 30))
  expect occurrences == Occurrences.new()
}

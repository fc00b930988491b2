import /tests/samples { borrowed, padded }

test "a word is in a document once, however often it's used there" {
  var occurrences = Occurrences.new()
  occurrences.add_document(borrowed(padded(["new", "old", "new"], 33)))
  occurrences.add_document(borrowed(padded(["news", "new"], 32)))
  expect occurrences.documents_of["new"] == [0, 1] and occurrences.documents_of["news"] == [1]
  expect occurrences.rooms == [31, 31]
}

test "a document needs 32 different words" {
  var occurrences = Occurrences.new()
  words = List<Str>.filled(each(0, 1, 2), "new")
  occurrences.add_document(borrowed(padded(words, words.size + each(0, 1, 30))))
  expect occurrences == Occurrences.new()
}

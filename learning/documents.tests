test "shared documents are counted" (first: Set<u8>, second: Set<u8>) {
  expect count_shared(numbers(first), numbers(second)) == first.intersection(second).size
}

fn numbers(set: Set<u8>) -> List<Size> { set.map(number => Size(number)).sorted() }

test "a word is in a document once, however often it's used there" {
  var occurrences = Occurrences.new()
  occurrences.add_document(["new", "new"])
  occurrences.add_document([])
  occurrences.add_document(["news", "new"])
  expect occurrences.documents_of["new"] == [0, 1] and occurrences.documents_of["news"] == [1]
}

fn run(start: Size, size: Size) -> List<Size> { List.filled_by(size, at => start + at) }

test "each miss counts against two words, and meeting more than by chance clears them" {
  expect (weigh_meetings(run(0, 20), run(20, 50), 99) - 20.0 * F64(4.0 / 3.0).log2()).abs() < 1e-9
  expect weigh_meetings(run(0, 20), run(10, 50), 99) > 0.0
  expect weigh_meetings(run(0, 20), run(9, 50), 99) == 0.0
  expect weigh_meetings(run(0, 20), run(0, 50), 99) < 0.0
}

test "shared documents are counted" (first: Set<u8>, second: Set<u8>) {
  expect count_shared(numbers(first), numbers(second)) == first.intersection(second).size
}

fn numbers(set: Set<u8>) -> List<Size> { set.map(number => Size(number)).sorted() }

test "a word is in a document once, however often it's used there" {
  var occurrences = Occurrences.new()
  occurrences.add_document(["new", "new"])
  occurrences.add_document([])
  occurrences.add_document(["news", "new"])
  expect occurrences.documents_of["new"] == [0, 1] and occurrences.documents_of["news"] == [1]
}

fn run(start: Size, size: Size) -> List<Size> { List.filled_by(size, at => start + at) }

test "each miss counts against two words, and meeting more than by chance clears them" {
  expect (weigh_meetings(run(0, 20), run(20, 50), 99) - 20.0 * F64(4.0 / 3.0).log2()).abs() < 1e-9
  expect weigh_meetings(run(0, 20), run(10, 50), 99) > 0.0
  expect weigh_meetings(run(0, 20), run(9, 50), 99) == 0.0
  expect weigh_meetings(run(0, 20), run(0, 50), 99) < 0.0
}

// Documents are about one of three topics, and a form is in some of the documents of its topics.
data DrawnForm { topics: Set<Topic>, letter: Topic, stride: Stride }

type Topic = Int where 0 <= it < 3
type Stride = Int where 1 <= it <= 4

fn DrawnForm.documents(self) -> List<Size> {
  run(0, 120).filter(document => @topics.has(document / 40) and document % @stride == 0)
}

// Follows the comment at the top of documents.stet, and weighs each pair as often as it comes up.
fn plain_strangers(
  witnesses: [Witness],
  needed_bits: F64,
  document_count: Size,
) -> List<(Str, Str)> {
  var pairs = List<(Str, Str)>()
  for at, first in witnesses {
    for second in witnesses[at + 1..] {
      has_go_between = witnesses.any(third => {
        third.word != first.word
          and third.word != second.word
          and weigh_meetings(third.documents, first.documents, document_count) < -2.0
          and weigh_meetings(third.documents, second.documents, document_count) < -2.0
      })

      if first.letter != second.letter
          and weigh_meetings(first.documents, second.documents, document_count) > needed_bits
          and not has_go_between {
        pairs.push((first.word, second.word))
      }
    }
  }

  pairs
}

test "weighing each pair once finds the same strangers" (forms: List<DrawnForm>, needed: Stride) {
  words = List.filled_by(forms.size, at => "form{at}")
  documents = forms.map(form => form.documents())
  witnesses = List.filled_by(forms.size, at => Witness {
    word: words[at],
    letter: Char("abc"[forms[at].letter]),
    documents: documents[at],
  })

  needed_bits = F64(2 * needed)
  expect Occurrences { document_count: 120 }.strangers(witnesses, needed_bits)
    == plain_strangers(witnesses, needed_bits, 120)
}

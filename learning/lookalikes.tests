import ./bits { Spelling }
import ./candidates { Candidates }
import ./options { Options }

test "shared documents are counted" (first: Set<u8>, second: Set<u8>) {
  expect count_shared(numbers(first), numbers(second)) == first.intersection(second).size
}

fn numbers(set: Set<u8>) -> List<Size> { set.map(number => Size(number)).sorted() }

fn run(start: Size, size: Size) -> List<Size> { List.filled_by(size, at => start + at) }

// Weighs a word that's in the first 20 of 99 documents against one that's in 50 from `start` on.
fn weighed(start: Size, attraction: F64 = full_attraction) -> F64 {
  (rarer, commoner) = (run(0, 20), run(start, 50))
  weigh_meetings(
    Presence { documents: rarer, attraction },
    Presence { documents: commoner, attraction: full_attraction },
    99,
  )
}

test "each miss counts against two words, and meeting more than by chance clears them" {
  expect (weighed(20) - 20.0 * F64(4.0 / 3.0).log2()).abs() < 1e-9
  expect weighed(10) > 0.0
  expect weighed(9) == 0.0
  expect weighed(0) < 0.0
}

test "a miss counts for less where the rarer word has less attraction" {
  expect (weighed(20, attraction: 0.01) - 20.0 * F64(100.0 / 99.0).log2()).abs() < 1e-9
}

// Documents are about one of three topics, and a form is in some of the documents of its topics.
data DrawnForm { topics: Set<Topic>, letter: Topic, stride: Stride }

type Topic = Int where 0 <= it < 3
type Stride = Int where 1 <= it <= 4

fn DrawnForm.documents(self) -> List<Size> {
  run(0, 120).filter(document => @topics.has(document / 40) and document % @stride == 0)
}

// Follows the comment at the top of lookalikes.stet, and weighs each pair as often as it comes up.
fn plain_lookalikes(forms: [CommonForm], needed_bits: F64, document_count: Size) -> List<Pair> {
  var pairs = List<Pair>()
  for at, first in forms {
    for second in forms[at + 1..] {
      has_go_between = forms.any(third => {
        third.word != first.word
          and third.word != second.word
          and weigh_meetings(third.presence, first.presence, document_count) < -2.0
          and weigh_meetings(third.presence, second.presence, document_count) < -2.0
      })

      if first.pieces.suffix[0] != second.pieces.suffix[0]
          and weigh_meetings(first.presence, second.presence, document_count) > needed_bits
          and not has_go_between {
        pairs.push(Pair { first: first.word, second: second.word })
      }
    }
  }

  pairs
}

test "weighing each pair once finds the same lookalikes" (drawn: List<DrawnForm>, needed: Stride) {
  letters = drawn.map(form => Char("abc"[form.letter]))
  suffixes = List.filled_by(drawn.size, at => "{letters[at]}{at}")
  vocabulary = Vocabulary(Map.of(suffixes, suffix => ("form{suffix}", 1)), 1)
  options = Options {}
  candidates = Candidates(vocabulary, options)
  space = SearchSpace { candidates, spelling: Spelling(vocabulary.words), options }
  ties = Ties()
  documents = drawn.map(form => form.documents())
  presences = Map<Size, Presence>.of_pairs(List.filled_by(drawn.size, word => {
    (word, Presence { documents: documents[word], attraction: full_attraction })
  }))

  scales = Scales { vocabulary, space, ties, document_count: 120, presences }
  forms = presences.map((word, presence) => {
    CommonForm {
      word,
      pieces: Pieces { prefix: "", stem: "form", suffix: suffixes[word] },
      presence,
    }
  })

  branched = forms.map(form => (form, Branch { stem: 0, letter: letters[form.word] }))
  needed_bits = F64(2 * needed)
  expect scales.lookalikes_among(branched, needed_bits) == plain_lookalikes(forms, needed_bits, 120)
}

import wordfamilies { Corpus, Model }

import ./samples { add_copies, borrowed, corpus_of, english, example, padded, page, relatives }

// "new" and "news" never meet, while "river" and "rivers" often do.
fn with_documents(rounds: Int) -> Corpus {
  var corpus = corpus_of(english())
  add_copies(edit corpus, rounds, page("new garden table"))
  add_copies(edit corpus, rounds, page("news king"))
  add_copies(edit corpus, rounds, page("river rivers"))
  add_copies(edit corpus, rounds, page("river not_a_word_of_the_corpus"))
  corpus
}

test "documents separate lookalikes, and leave true relatives together" {
  model = Model.learn(with_documents(100))
  expect model.lookalikes == [("new", "news")]
  expect relatives(model, "news") == "news" and relatives(model, "river") == "river rivers"

  // No document has "gardens", which is no evidence either way.
  expect relatives(model, "garden") == "garden gardens"
  expect model.family("not_a_word_of_the_corpus") is none
}

test "a few documents aren't enough to separate words" {
  model = Model.learn(with_documents(5))
  expect model.lookalikes.is_empty() and relatives(model, "news") == "new news"
}

test "every copy of a document counts" {
  var once = example(), repeated = example()
  for word in ["walk", "walked"] {
    add_copies(edit once, 1, page(word))
    add_copies(edit repeated, 50, page(word))
  }

  whole = Model.learn(once)
  expect whole.lookalikes.is_empty()
  expect whole.expand("walk").words == ["walk", "walked", "walking", "walks"]

  split = Model.learn(repeated)
  expect split.lookalikes == [("walk", "walked")]
  expect split.expand("walk").words == ["walk", "walking", "walks"]
}

test "a document's words can be counted as it's added" {
  var corpus = Corpus.new()
  corpus.add_document("{english()} walked".words().list())
  expect Model.learn(corpus).family("walk")?.words == ["walked", "walk", "walking", "walks"]
}

test "documents that are counted separate lookalikes too" {
  var corpus = corpus_of(english())
  for document in [page("new garden"), page("news king")] {
    for _ in 0..100 { corpus.add_document(borrowed(document)) }
  }

  expect Model.learn(corpus).lookalikes == [("new", "news")]
}

test "lookalikes are listed in order" {
  var corpus = corpus_of(english())
  for word in ["walks", "walked", "walk", "new", "news"] {
    add_copies(edit corpus, 100, page(word))
  }

  expect Model.learn(corpus).lookalikes
    == [("new", "news"), ("walk", "walked"), ("walk", "walks"), ("walked", "walks")]
}

test "two forms that never meet stay together if each goes with a third" {
  var corpus = with_documents(100)
  add_copies(edit corpus, 100, page("walk walked"))
  add_copies(edit corpus, 100, page("walk walking"))
  expect Model.learn(corpus).lookalikes == [("new", "news")]
}

test "short messages don't split forms that they have no room to bring together" {
  var corpus = corpus_of(english())
  for _ in 0..100 {
    corpus.add_occurrences(["cannot", "print", "file"])
    corpus.add_occurrences(["nothing", "was", "printed"])
    corpus.add_occurrences(["prints", "the", "version"])
  }

  expect relatives(Model.learn(corpus), "print") == "print printed printing prints"
}

type UpTo200 = Int where 1 <= it <= 200

// Documents of one size, anywhere from a query to a page. Each word of a pair is in `count`.
data Batch { size: UpTo200, count: UpTo200 }

fn Batch.add_to(self, edit corpus: Corpus, first: Str, second: Str, meetings: Int) {
  add_copies(edit corpus, meetings, padded([first, second], @size))
  add_copies(edit corpus, @count - meetings, padded([first], @size))
  add_copies(edit corpus, @count - meetings, padded([second], @size))
  add_copies(edit corpus, 20 * @count, padded(["about", "others"], 32))
}

test "forms that meet as often as real ones do stay together, in documents of any size" (
  batches: [Batch; 2],
) {
  var corpus = corpus_of(english())
  for batch in batches {
    // In Spanish and Russian messages, about 1 in 500 of the words beside a form is its relative.
    // They meet more often than that in English and Finnish ones.
    meetings = batch.count * (batch.size - 1) / 500
    batch.add_to(edit corpus, "river", "rivers", meetings)
  }

  expect relatives(Model.learn(corpus), "river") == "river rivers"
}

test "words that never meet in long documents are split, whatever other ones they're in" (
  batch: Batch,
) {
  var corpus = corpus_of(english())
  for each in [Batch { size: 200, count: 100 }, batch] {
    each.add_to(edit corpus, "new", "news", meetings: 0)
  }

  expect Model.learn(corpus).lookalikes == [("new", "news")]
}

// A document with fewer than 32 different words is no evidence about any two words.

import wordfamilies { Corpus, Model }

import ./samples { inflected }

fn shop() -> Corpus {
  var corpus = Corpus.new()
  for word in inflected("shirt table garden river window basket", "_ _s").words() {
    corpus.add_word(word, 10)
  }

  corpus
}

fn expect_together(corpus: Corpus) {
  model = Model.learn(corpus)
  expect model.expand("shirt").words == ["shirt", "shirts"]
  expect model.lookalikes.is_empty()
}

test "titles don't split a singular from its plural, however many there are" {
  var corpus = shop()
  for _ in 0..each(0, 1_000, 2_000, 100_000) {
    corpus.add_document(["blue", "cotton", "shirt", "with", "long", "sleeves"])
    corpus.add_document(["three", "white", "shirts", "for", "the", "office"])
  }

  expect_together(corpus)
}

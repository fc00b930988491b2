import wordfamilies { Model, Options }

import ./samples { corpus_of, english, inflected, relatives }

test "separated words are in different families" {
  var corpus = corpus_of(english())
  expect relatives(Model.learn(corpus), "new") == "new news"

  corpus.separate("news", "new")
  model = Model.learn(corpus)
  expect relatives(model, "new") == "new" and relatives(model, "news") == "news"
  expect relatives(model, "river") == "river rivers"
}

test "a common relative doesn't bring separated words together" {
  var corpus = corpus_of(english())
  corpus.separate("painted", "painting")
  model = Model.learn(corpus)
  expect not relatives(model, "painted").words().has("painting")
  expect relatives(model, "paint").words().has("paints")
}

test "a separated stem doesn't count toward a pattern" {
  var corpus = corpus_of(inflected("garden window table", "_ _s"))
  corpus.separate("table", "tables")
  expect Model.learn(corpus, Options { min_stems: 3 }).patterns.is_empty()
}

test "separating a word that isn't in the corpus changes no family" {
  var corpus = corpus_of(english())
  before = Model.learn(corpus).families
  corpus.separate("walk", "walker")
  expect Model.learn(corpus).families == before
}

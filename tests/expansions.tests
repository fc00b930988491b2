import wordfamilies { Expansion, Model }

import ./samples { corpus_of, english }

test "a known word expands to itself, and then its family with the commonest first" {
  model = Model.learn(corpus_of("{english()} walking walking walks"))
  expect model.expand("walked")
    == Expansion { words: ["walked", "walking", "walks", "walk"], basis: :learned }

  expect model.expand("glass") == Expansion { words: ["glass"], basis: :learned }
}

test "a word that fits no pattern stands alone" {
  model = Model.learn(corpus_of(english()))
  word = each("", "x", "zebra", "日本語")
  expect model.expand(word) == Expansion { words: [word], basis: :unknown }
}

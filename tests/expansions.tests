import wordfamilies { Expansion, Model, Options, Pieces }

import ./samples { corpus_of, english, example, inflected }

test "a known word expands to itself, and then its family with the commonest first" {
  model = Model.learn(corpus_of("{english()} walking walking walks"))
  expect model.expand("walked")
    == Expansion { words: ["walked", "walking", "walks", "walk"], basis: :learned }

  expect model.expand("glass") == Expansion { words: ["glass"], basis: :learned }
}

test "a word that fits no pattern stands alone" {
  model = Model.learn(corpus_of(english()))
  word = each("", "x", "zebra", "日本語")
  expect model.expand(word) == Expansion { words: [word], basis: :unknown }
}

test "a new form of a known word expands to that word's family" {
  model = Model.learn(corpus_of("{english()} explain explains"))
  expect model.expand("explaining")
    == Expansion { words: ["explaining", "explain", "explains"], basis: :inferred }

  expect model.pieces("explaining") == Pieces { prefix: "", stem: "explain", suffix: "ing" }
  expect model.expand("explain").words == ["explain", "explains"]
}

test "a new word that's linked to two equally common words gets the likelier link" {
  plurals = inflected("countr famil librar memor", "_y _ies")
  expect Model.learn(corpus_of("{english()} {plurals} flurry")).expand("flurries").words
    == ["flurries", "flurry"]

  // This one shares two more letters.
  model = Model.learn(corpus_of("{english()} {plurals} flurry flurrie"))
  expect model.expand("flurries") == Expansion { words: ["flurries", "flurrie"], basis: :inferred }
}

test "a typo doesn't take a new word from a commoner relative" {
  model = Model.learn(example([("explain", 500), ("explainings", 1)]))
  expect model.expand("explaining")
    == Expansion { words: ["explaining", "explain", "explains"], basis: :inferred }

  expect model.pieces("explaining") == Pieces { prefix: "", stem: "explain", suffix: "ing" }
}

test "one word's count decides, and not its family's, and a tie goes to the likelier link" {
  model = Model.learn(example([("explainings", each(4, 3))]))
  expect model.expand("explaining").words == ["explaining", "explainings"]
  expect model.pieces("explaining") == Pieces { prefix: "", stem: "explaining", suffix: "" }
}

test "a new stem gets only the forms that are usual for its affix" {
  model = Model.learn(corpus_of(english()))

  // Most words in -s have a bare form, but only some have one in -ed or -ing.
  expect model.expand("zebras") == Expansion { words: ["zebras", "zebra"], basis: :guessed }
  expect model.pieces("zebras") == Pieces { prefix: "", stem: "zebra", suffix: "s" }
}

test "a guess uses the longest affix that fits" {
  plurals = inflected("countr famil librar memor", "_y _ies")
  nouns = inflected("letter planet market pocket ticket", "_ _s")
  model = Model.learn(corpus_of("{english()} {plurals} {nouns}"))
  expect model.expand("flurries").words == ["flurries", "flurry"]
}

test "a new word's prefix is recognized" {
  corpus = corpus_of("{inflected("baca tulis kirim simpan", "_ di_")} hapus")
  model = Model.learn(corpus, Options { sides: :prefixes })
  expect model.expand("dihapus") == Expansion { words: ["dihapus", "hapus"], basis: :inferred }
  expect model.pieces("dihapus") == Pieces { prefix: "di", stem: "hapus", suffix: "" }
}

test "a word that was too rare to learn from still finds its family" {
  model = Model.learn(corpus_of("{english()} {english()} kings"), Options { min_count: 2 })
  expect model.expand("kings").words == ["kings", "king"] and model.expand("king").words == ["king"]
}

test "a new word that barely passes the learner's test isn't linked to a family" {
  model = Model.learn(corpus_of("{english()} ten explain"), Options { caution: 7 })

  // Every word in -ing has a form in -ed, but only some have a bare form.
  expect model.expand("tening") == Expansion { words: ["tening", "tened"], basis: :guessed }
  expect model.expand("explaining").words == ["explaining", "explain"]
}

test "counting a word can take away the relatives that it had as a new word" {
  uncounted = Model.learn(example([("explaining", 0)]))
  expect uncounted.family("explaining") is none
  expect uncounted.expand("explaining")
    == Expansion { words: ["explaining", "explain", "explains"], basis: :inferred }

  expect Model.learn(example([("explaining", 1)])).expand("explaining")
    == Expansion { words: ["explaining"], basis: :learned }
}

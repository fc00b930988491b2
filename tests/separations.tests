import wordfamilies { Corpus, Expansion, Model, Options, Pieces }

import ./samples { corpus_of, english, example, example_with, inflected, relatives }

test "separated words are in different families" {
  var corpus = corpus_of(english())
  expect relatives(Model.learn(corpus), "new") == "new news"

  corpus.separate("news", "new")
  model = Model.learn(corpus)
  expect relatives(model, "new") == "new" and relatives(model, "news") == "news"
  expect relatives(model, "river") == "river rivers"
}

test "a common relative doesn't bring separated words together" {
  var corpus = corpus_of(english())
  corpus.separate("painted", "painting")
  model = Model.learn(corpus)
  expect not relatives(model, "painted").words().has("painting")
  expect relatives(model, "paint").words().has("paints")
}

test "a separated stem doesn't count toward a pattern" {
  var corpus = corpus_of(inflected("garden window table", "_ _s"))
  corpus.separate("table", "tables")
  expect Model.learn(corpus, Options { min_stems: 3 }).patterns.is_empty()
}

test "separating a word that isn't in the corpus changes no family" {
  var corpus = corpus_of(english())
  before = Model.learn(corpus).families
  corpus.separate("walk", "walker")
  expect Model.learn(corpus).families == before
}

test "a separation can cost other relatives, which can be joined back" {
  var corpus = example_with("print prints printed printing", 10)
  corpus.separate("walk", "walks")
  model = Model.learn(corpus)
  for word in ["walk", "walks", "walked", "walking"] { expect model.expand(word).words == [word] }

  corpus.join("walk", "walked")
  corpus.join("walk", "walking")
  mended = Model.learn(corpus)
  expect mended.expand("walk").words == ["walk", "walked", "walking"]
  expect mended.expand("walks").words == ["walks"]
}

// Separations of new words.

fn separating(pairs: [(Str, Str)], take corpus: Corpus = example()) -> Model {
  for (first, second) in pairs { corpus.separate(first, second) }
  Model.learn(corpus)
}

// Both of these have explain and explains, and patterns that guess the forms of "zooming".
fn corpora() -> List<Corpus> { [example(), corpus_of("{english()} explain explains")] }

fn expect_alone(model: Model, word: Str) {
  expect model.expand(word) == Expansion { words: [word], basis: :unknown }
  expect model.pieces(word) == Pieces { prefix: "", stem: word, suffix: "" }
}

test "a new word keeps the relatives that it wasn't separated from" {
  model = separating([("explaining", "banana"), ("zoom", "banana")])
  expect model.expand("explaining")
    == Expansion { words: ["explaining", "explain", "explains"], basis: :inferred }
  expect model.pieces("explaining") == Pieces { prefix: "", stem: "explain", suffix: "ing" }
  expect model.expand("zooming")
    == Expansion { words: ["zooming", "zoom", "zoomed", "zooms"], basis: :guessed }
}

test "a new word stands alone if it's separated from one of its relatives or guesses" {
  for corpus in corpora() {
    expect_alone(separating([("explaining", "explains")], corpus), "explaining")
    expect_alone(separating([("zooming", "zoom")], corpus), "zooming")
    expect_alone(separating([("zebra", "zebras")], corpus), "zebras")
  }
}

test "two separated new words that would get the same family both stand alone" {
  expect_alone(separating([("explaining", "explained")]), each("explaining", "explained"))
}

test "two guesses that are separated from each other are both left out" {
  for corpus in corpora() {
    expect Model.learn(corpus).expand("zooming").words == ["zooming", "zoom", "zoomed", "zooms"]
    expect separating([("zoom", "zooms")], corpus).expand("zooming").words == ["zooming", "zoomed"]
    expect separating([("zoom", "zoomed")], corpus).expand("zooming").words == ["zooming", "zooms"]
    expect_alone(separating([("zoom", "zooms"), ("zoom", "zoomed")], corpus), "zooming")
  }
}

test "a guess that's left out anyway doesn't make a word stand alone" {
  model = separating([("zoom", "zooms"), ("zooming", "zoom")])
  expect model.expand("zooming").words == ["zooming", "zoomed"]
}

test "a new word that's separated from its commonest link doesn't fall back on another" {
  model = separating([("explaining", "explainings")], example([("explainings", 4)]))
  expect_alone(model, "explaining")
}

test "a new word that's separated from a rarer link keeps the commonest" {
  model = separating([("explaining", "explain")], example([("explainings", 4)]))
  expect model.expand("explaining")
    == Expansion { words: ["explaining", "explainings"], basis: :inferred }
}

test "a new word that's separated from its guess isn't tried with a shorter affix" {
  var corpus = example_with(inflected("countr famil librar memor", "_y _ies"), 5)
  expect Model.learn(corpus).expand("flurries")
    == Expansion { words: ["flurries", "flurry"], basis: :guessed }

  corpus.separate("flurries", "flurry")
  expect_alone(Model.learn(corpus), "flurries")
}

import wordfamilies { Corpus, Expansion, Model, Options, Pieces, Positive }

import ./samples { example }

fn limited(corpus: Corpus, limit: Positive?) -> Model {
  Model.learn(corpus, Options { max_expansion_size: limit })
}

fn learned(words: Str, left_out: Size) -> Expansion {
  Expansion { words: words.words().map(word => Text(word)), basis: :learned, left_out }
}

test "an expansion that's within the limit is unchanged" {
  whole = learned("walked walk walking walks", left_out: 0)
  expect Model.learn(example()).expand("walked") == whole
  expect limited(example(), each(4, Int.max_value())).expand("walked") == whole
}

test "a longer expansion keeps the word, and breaks ties as the full one does" {
  model = limited(example(), 2)
  expect model.expand("walked") == learned("walked walk", left_out: 2)
  expect model.expand("walks") == learned("walks walk", left_out: 2)
  expect model.expand("rivers") == learned("rivers river", left_out: 0)
}

test "the commonest relatives stay, and the family still has them all" {
  model = limited(example([("walking", 20), ("walks", 5)]), 3)
  expect model.expand("walked") == learned("walked walking walks", left_out: 1)
  expect model.expand("walking") == learned("walking walks walk", left_out: 1)
  expect model.family("walked")?.words == ["walking", "walks", "walk", "walked"]
}

test "an inferred expansion is shortened, and its word keeps its pieces" {
  model = limited(example(), 2)
  expect model.expand("explaining")
    == Expansion { words: ["explaining", "explain"], basis: :inferred, left_out: 1 }

  expect model.pieces("explaining") == Pieces { prefix: "", stem: "explain", suffix: "ing" }
}

test "the first guesses stay, and an unknown word has nothing to leave out" {
  model = limited(example(), 3)
  expect model.expand("zooming")
    == Expansion { words: ["zooming", "zoom", "zoomed"], basis: :guessed, left_out: 1 }

  expect model.expand("qq") == Expansion { words: ["qq"], basis: :unknown, left_out: 0 }
}

test "a limit of 1 leaves each word alone with its basis, and changes nothing that's learned" {
  model = limited(example(), 1)
  expect model.expand("walked") == learned("walked", left_out: 3)
  expect model.expand("explaining")
    == Expansion { words: ["explaining"], basis: :inferred, left_out: 2 }

  expect model.expand("zooming") == Expansion { words: ["zooming"], basis: :guessed, left_out: 3 }

  plain = Model.learn(example())
  expect model.families == plain.families and model.patterns == plain.patterns
}

// The family is walk, walked, walking, walks, stroll, amble.
fn with_rare_joins() -> Corpus {
  var corpus = example([("stroll", 2)])
  corpus.join("walks", "stroll")
  corpus.join("stroll", "amble")
  corpus
}

test "words that are joined to the one asked about get their places before commoner ones" {
  model = limited(with_rare_joins(), 4)
  expect model.expand("walks") == learned("walks walk stroll amble", left_out: 2)
  expect model.expand("amble") == learned("amble walk walks stroll", left_out: 2)
}

test "joined words stay in each other's expansions even if they alone are over the limit" {
  model = limited(with_rare_joins(), each(1, 2, 3))
  expect model.expand("walks") == learned("walks stroll amble", left_out: 3)
  expect model.expand("amble") == learned("amble walks stroll", left_out: 3)
}

test "a join doesn't protect its words in the expansions of their other relatives" {
  var corpus = with_rare_joins()
  corpus.join("explain", "clarify")
  corpus.separate("walked", "jump")
  model = limited(corpus, 2)
  expect model.expand("walked") == learned("walked walk", left_out: 4)
  expect model.expand("explaining")
    == Expansion { words: ["explaining", "explain"], basis: :inferred, left_out: 2 }
}

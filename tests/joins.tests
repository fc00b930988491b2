import wordfamilies { Corpus, Expansion, Model, Options, Pieces }

import ./samples { add_copies, example, example_counts, padded, relatives }

fn suffixed(stem: Str, suffix: Str) -> Pieces { Pieces { prefix: "", stem, suffix } }

test "joined words are one family, and each brings its relatives and keeps its stem" {
  var corpus = example([("write", 9), ("wrote", 6), ("writes", 4), ("written", 2)])
  plain = Model.learn(corpus)
  corpus.join("write", "wrote")
  corpus.join("wrote", "written")

  model = Model.learn(corpus)
  expect model.expand("written")
    == Expansion { words: ["written", "write", "wrote", "writes"], basis: :learned }
  expect model.family("written")?.stem == "write"
  expect model.pieces("writes") == suffixed("write", "s")
  expect model.pieces("wrote") == suffixed("wrote", "")
  expect model.patterns == plain.patterns
  expect model.joins == [("write", "wrote"), ("wrote", "written")]
}

test "a new word gets all of a joined family, and joining relatives changes nothing" {
  var corpus = example([("clarify", 5)])
  plain = Model.learn(corpus)
  corpus.join("explain", "clarify")
  corpus.join("walked", "walk")

  model = Model.learn(corpus)
  expect model.expand("explaining")
    == Expansion { words: ["explaining", "clarify", "explain", "explains"], basis: :inferred }
  expect model.family("explain")?.stem == "clarify"
  expect model.pieces("explains") == suffixed("explain", "s")
  expect model.expand("walk") == plain.expand("walk")
  expect model.pieces("walked") == suffixed("walk", "ed")
}

test "a joined word that's too rare is learned from at the minimum count" {
  var corpus = example([("yards", 4), ("plot", 1), ("lawn", 2)])
  corpus.join("garden", "yard")
  corpus.join("plot", "garden")

  model = Model.learn(corpus, Options { min_count: 3 })
  expect model.expand("garden").words == ["garden", "yards", "gardens", "plot", "yard"]
  expect model.expand("yard").basis == :learned
  expect model.patterns.any(pattern => pattern.affixes == ["", "s"] and pattern.stems.has("yard"))
  expect model.family("lawn") is none
}

test "joined words are one family whatever the options" (options: Options) {
  var corpus = example()
  corpus.join("I", "me")
  expect relatives(Model.learn(corpus, options), "me") == "I me"
}

test "a family lists the patterns behind all of its words" {
  var corpus = example()
  corpus.join("river", "walk")
  model = Model.learn(corpus)
  expect model.patterns.size == 2 and model.family("rivers")?.patterns == [0, 1]
}

test "repeating a join changes no family" {
  var corpus = example()
  corpus.join("river", "stream")
  once = Model.learn(corpus)
  corpus.join("river", "stream")
  corpus.join("stream", "river")
  expect Model.learn(corpus).families == once.families
}

test "a join that would bring separated words together is refused" {
  var corpus = example()
  corpus.separate("new", "news")
  corpus.join("new", "novel")
  corpus.join("news", "tidings")
  expect corpus.join("novel", "tidings") fails :joined_and_separated("new", "news")
  expect Model.learn(corpus).expand("novel").words == ["novel", "new"]
}

test "a separation of words that count as joined is refused" {
  var corpus = example()
  corpus.join("new", "novel")
  corpus.join("news", "tidings")
  corpus.join("novel", "tidings")
  expect corpus.separate("new", "news") fails :joined_and_separated("new", "news")
  expect relatives(Model.learn(corpus), "new") == "new news novel tidings"
}

test "a word of a refused join isn't learned from" {
  var corpus = example()
  expect corpus.join("yard", "yard") fails :joined_to_itself("yard")
  expect corpus.join("yard", "") fails :empty_word
  expect Model.learn(corpus).family("yard") is none
}

const finds: List<(Text, Int)> = [("find", 8), ("found", 6), ("finds", 4), ("founds", 2)]

test "a separation sheds a relative that a join brought along" {
  var corpus = example(finds)
  corpus.join("find", "found")
  expect Model.learn(corpus).expand("find").words == ["find", "found", "finds", "founds"]

  corpus.separate("find", "founds")
  model = Model.learn(corpus)
  expect model.expand("find").words == ["find", "found", "finds"]
  expect model.expand("founds").words == ["founds"]
}

test "of two stems that are each harmless alone, the same one gives way in any order" {
  var corpus = example(finds)
  corpus.join("find", "found")
  corpus.separate("finds", "founds")
  model = Model.learn(corpus)
  expect relatives(model, "find") == "find finds found"

  var reversed = Corpus.new()
  reversed.separate("finds", "founds")
  reversed.join("find", "found")
  for (word, count) in (example_counts() + finds).reversed() { reversed.add_word(word, count) }
  expect Model.learn(reversed).families == model.families
}

test "words that count as joined aren't lookalikes" {
  var corpus = example()
  for word in ["river", "rivers"] { add_copies(edit corpus, 1_000, padded([word], 32)) }
  expect Model.learn(corpus).lookalikes == [("river", "rivers")]

  corpus.join("river", "stream")
  corpus.join("stream", "rivers")
  model = Model.learn(corpus)
  expect model.lookalikes.is_empty()
  expect model.expand("river").words == ["river", "rivers", "stream"]
  expect model.pieces("rivers") == suffixed("river", "s")
}

test "other lookalikes stay apart, even if a join and a pattern would link them" {
  var corpus = example()
  for word in ["river", "rivers"] { add_copies(edit corpus, 1_000, padded([word], 32)) }
  corpus.join("river", "garden")
  corpus.join("rivers", "gardens")

  model = Model.learn(corpus, Options { min_stems: 3 })
  expect model.lookalikes == [("river", "rivers")]
  expect relatives(model, "river") == "garden river"
  expect relatives(model, "rivers") == "gardens rivers"
  expect relatives(model, "table") == "table tables"
}

test "other stems keep their relatives when one that their pattern needed gives way" {
  var corpus = example()
  corpus.join("jump", "walk")
  corpus.separate("jumps", "walks")

  model = Model.learn(corpus)
  expect relatives(model, "climb") == "climb climbed climbing climbs"
  expect relatives(model, "walk") == "jump jumped jumping jumps walk walked walking"
}

test "a joined word that was never counted has the minimum count as a new word's link" {
  var corpus = example()
  corpus.join("explainings", "glosses")
  expect Model.learn(corpus, Options { min_count: 2 }).expand("explaining")
    == Expansion { words: ["explaining", "explain", "explains"], basis: :inferred }

  // Now it ties with "explain", and is the likelier link.
  expect Model.learn(corpus, Options { min_count: 3 }).expand("explaining")
    == Expansion { words: ["explaining", "explainings", "glosses"], basis: :inferred }
}

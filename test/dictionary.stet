// Loads 100,000 joins and 10,000 separations, in shapes that a plain design would be slow for.

import random
import wordfamilies { Corpus, Model, Options }

import /tests/samples { example, made_up_stem }

import ./checks { require_that }

const join_count = 100_000
const separation_count = 10_000

// The limit is the owner's.
const time_limit = 10s

type Order = joins_first | separations_first

data Dictionary { joins: List<(Text, Text)>, separations: List<(Text, Text)> }

fn learn(name: Str, take corpus: Corpus, dictionary: Dictionary, order: Order) -> Model {
  start = Clock.monotonic()
  if order is :joins_first {
    for (first, second) in dictionary.joins { corpus.join(first, second) }
  }

  for (first, second) in dictionary.separations { corpus.separate(first, second) }

  if order is :separations_first {
    for (first, second) in dictionary.joins { corpus.join(first, second) }
  }

  model = Model.learn(corpus)
  elapsed = Clock.monotonic() - start
  Console.print("{name}, {order.name}: {model.families.size} families in {elapsed}")
  require_that("{name} takes less than {time_limit}", elapsed < time_limit)
  model
}

fn check_chain(order: Order) {
  dictionary = Dictionary {
    joins: List.filled_by(join_count, at => ("w{at}", "w{at + 1}")),
    separations: List.filled_by(separation_count, at => ("w{at + 1}", "v{at + 1}")),
  }

  model = learn("one chain", example(), dictionary, order)
  require_that("the chain is one family", model.family("w0")?.words.size == join_count + 1)
}

fn made_up_stems() -> List<Text> {
  var rng = random.new(1), stems = Set<Text>()
  while stems.size < join_count + 1 { stems.add(made_up_stem(edit rng, 9)) }
  stems.keys()
}

// Every link of a pattern reaches one huge family, which has thousands of words to avoid.
fn check_inflected_chain(order: Order) {
  stems = made_up_stems()
  var corpus = example()
  for stem in stems { corpus.add_word("{stem}s") }

  dictionary = Dictionary {
    joins: List.filled_by(join_count, at => (stems[at], stems[at + 1])),
    separations: List.filled_by(
      separation_count,
      at => ("{stems[2 * at]}s", "{stems[2 * at + 1]}s"),
    ),
  }

  model = learn("an inflected chain", corpus, dictionary, order)
  words = Set.of(model.expand(stems[0]).words)
  require_that("every stem is in the family", stems.all(stem => words.has(stem)))
  require_that(
    "just one plural of each separated pair is in the family",
    dictionary.separations.all(((first, second)) => words.has(first) != words.has(second)),
  )
}

// The limit leaves out the plurals of a huge family, but none of its joined stems.
fn check_limited_chain() {
  stems = made_up_stems()
  var corpus = example()
  for stem in stems { corpus.add_word("{stem}s", 2) }
  for at in 0..join_count { corpus.join(stems[at], stems[at + 1]) }

  model = Model.learn(corpus, Options { max_expansion_size: 10 })
  joined = model.expand(stems[0])
  require_that("just the joined words stay", Set.of(joined.words) == Set.of(stems))
  require_that("every plural is left out", joined.left_out == stems.size)

  plural = model.expand("{stems[0]}s")
  require_that("a plural's expansion is at the limit", plural.words.size == 10)
  require_that("the rest of its family is left out", plural.left_out == 2 * stems.size - 10)
}

fn main() {
  for order in Order.all {
    check_chain(order)
    check_inflected_chain(order)
  }

  check_limited_chain()
}

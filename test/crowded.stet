// Learns from many documents over stems with many endings, where every two forms of a stem have to
// be weighed against each other.

import random
import wordfamilies { Corpus, Model }

import /tests/samples { borrowed, padded }

import ./checks { require_that }

const stems: List<Text> = ["genome", "marker", "sample", "plasmid"]
const letters: List<Char> = "abcdefghijklmn".char_list()

// This takes about 0.3 s. It took 15 s when each pair was weighed again for every third form.
const time_limit = 5s

fn forms_of(stem: Str) -> List<Text> {
  letters.flat_map(first => letters.map(second => "{stem}{first}{second}"))
}

// Each document draws its words from one of the topics, and has enough others to be a long one.
fn learn(topics: [List<Text>]) -> Model {
  var rng = random.new(1), corpus = Corpus.new()
  others = padded([], 128)
  for _ in 0..4_000 {
    topic = topics[rng.below(topics.size)]
    words = List.filled_by(39, _ => topic[rng.below(topic.size)][..])
    for word in words { corpus.add_word(word) }
    corpus.add_occurrences(words + borrowed(others))
  }

  start = Clock.monotonic()
  model = Model.learn(corpus)
  elapsed = Clock.monotonic() - start
  Console.print("{model.families.size} families, {model.lookalikes.size} lookalikes in {elapsed}")
  require_that("learning takes less than {time_limit}", elapsed < time_limit)
  model
}

fn main() {
  by_stem = learn(stems.map(stem => forms_of(stem)))
  require_that(
    "forms that share their documents are a family",
    by_stem.families.map(family => family.words.size) == [196, 196, 196, 196],
  )

  mixed = learn([stems.flat_map(stem => forms_of(stem))])
  require_that("forms that meet only by chance are lookalikes", mixed.lookalikes.size > 10_000)
  require_that(
    "lookalikes are in different families",
    mixed.lookalikes.all(((first, second)) => not mixed.expand(first).words.has(second)),
  )
}

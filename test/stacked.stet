// Learns from documents over words with up to three endings each, where most forms of a stem are
// several affixes apart, and each new pattern meets lookalikes that the last one didn't.

import random
import wordfamilies { Corpus, Model }

import /tests/samples { borrowed, made_up_stem, padded }

import ./checks { require_that }

const stem_count = 500
const topic_count = 3

// This many outweigh even a stem with two endings.
const pages_per_topic = 200
const page_count = 4_000

// This takes about a second.
const time_limit = 10s

fn forms_of(stem: Str) -> List<Text> {
  var forms = List<Text>()
  for first in ["", "lar", "cik", "siz"] {
    for second in ["", "imiz", "unuz", "ets"] {
      for third in ["", "dan", "yle", "nin"] { forms.push("{stem}{first}{second}{third}") }
    }
  }

  forms
}

fn main() {
  var rng = random.new(1), corpus = Corpus.new(), topic_of = Map<Text, Int>()
  var pages = List.filled(page_count, padded([], 129))

  // Half of a stem's forms are on every page of one of its topics, and the rest are on no page.
  for _ in 0..stem_count {
    start = rng.below(page_count - topic_count * pages_per_topic)
    for word in forms_of(made_up_stem(edit rng, 7)) {
      corpus.add_word(word)
      if rng.below(2) == 0 { continue }
      topic = rng.below(topic_count)
      topic_of[word] = topic
      for page in 0..pages_per_topic { pages[start + topic * pages_per_topic + page].push(word) }
    }
  }

  for page in pages { corpus.add_occurrences(borrowed(page)) }

  start = Clock.monotonic()
  model = Model.learn(corpus)
  elapsed = Clock.monotonic() - start
  Console.print("{model.families.size} families, {model.lookalikes.size} lookalikes in {elapsed}")
  require_that("learning takes less than {time_limit}", elapsed < time_limit)
  require_that("most words have relatives", model.families.size < 32 * stem_count)
  require_that(
    "no family has words of two topics",
    model.families.all(
      family => Set.of(family.words.filter_map(word => topic_of.get(word))).size <= 1
    ),
  )

  require_that(
    "no lookalikes have the same topic",
    model.lookalikes.all(((first, second)) => topic_of[first] != topic_of[second]),
  )
}

// Asks about a very long word, and learns from it, with the largest value for the longest affix.

import random
import unix { Process }
import wordfamilies { Corpus, Model, Options, Sides }

// The limit is the owner's.
const memory_limit = 100_000_000

data TooMuchMemory { what: Text, bytes: Int }

fn example() -> Corpus {
  var corpus = Corpus.new()
  for stem in ["walk", "jump", "climb", "paint"] {
    for ending in ["", "s", "ed", "ing"] { corpus.add_word(stem + ending, 10) }
  }

  for stem in ["explain", "garden", "river", "table", "new"] {
    for ending in ["", "s"] { corpus.add_word(stem + ending, 3) }
  }

  corpus
}

fn peak_memory() -> Int {
  :ok(_, _, bytes) = Process.resource_usage() else panic("the peak memory can't be read")
  bytes
}

fn check_memory(what: Str, start: Int) {
  bytes = peak_memory() - start
  Console.print("{what}: the peak rose by {bytes / 1_000_000} MB")
  if bytes >= memory_limit { fail TooMuchMemory { what, bytes } }
}

fn main() {
  // A process starts with the peak of the one that launched it, so only the rise is this one's.
  start = peak_memory()
  var rng = random.new(1), word = ""
  letters = "abcdefghijklmnopqrstuvwxyz".char_list()
  for _ in 0..40_000 { word.push_char(letters[rng.below(letters.size)]) }

  for sides in Sides.all {
    options = Options { sides, max_affix_size: Int.max_value() }
    var corpus = example()
    basis = Model.learn(corpus, options).expand(word).basis
    check_memory("{sides.name}, asking ({basis.name})", start)

    corpus.add_word(word)
    check_memory(
      "{sides.name}, learning {Model.learn(corpus, options).families.size} families",
      start,
    )
  }
}

// Asks about a very long word, and learns from it, with the largest value for the longest affix.

import random
import unix { Process }
import wordfamilies { Model, Options, Sides }

import /tests/samples { example, made_up_stem }

import ./checks { require_that }

// The limit is the owner's.
const memory_limit = 100_000_000

fn peak_memory() -> Int {
  :ok(_, _, bytes) = Process.resource_usage() else panic("the peak memory can't be read")
  bytes
}

fn check_memory(what: Str, start: Int) {
  bytes = peak_memory() - start
  Console.print("{what}: the peak rose by {bytes / 1_000_000} MB")
  require_that("{what} takes less than {memory_limit} bytes", bytes < memory_limit)
}

fn main() {
  // A process starts with the peak of the one that launched it, so only the rise is this one's.
  start = peak_memory()
  var rng = random.new(1)
  word = made_up_stem(edit rng, 40_000, ["abcdefghijklmnopqrstuvwxyz"])

  for sides in Sides.all {
    options = Options { sides, max_affix_size: Int.max_value() }
    var corpus = example()
    basis = Model.learn(corpus, options).expand(word).basis
    check_memory("{sides.name}, asking ({basis.name})", start)

    corpus.add_word(word)
    check_memory(
      "{sides.name}, learning {Model.learn(corpus, options).families.size} families",
      start,
    )
  }
}

// Learns a made-up language of 100,000 words, and compares the families with the true ones.

import random
import wordfamilies { Corpus, Model }

import /tests/samples { made_up_stem }

import ./checks { require_that }

const word_count = 100_000
const consonants = "bdfgklmnprstvz"
const vowels = "aeiou"
const paradigms: List<Text> = [",s,ek,ni", "a,e,om,ami,ach,u", "ir,is,it,imos,ian,ido,irá,iría"]

// Returns each word's true stem. A third of the forms are missing, as they would be from real text.
fn made_up_language() -> Map<Text, Text> {
  var rng = random.new(1), stem_of = Map<Text, Text>()
  while stem_of.size < word_count {
    size = 7 + 2 * rng.below(2)
    stem = made_up_stem(edit rng, size, [consonants, vowels])
    for ending in paradigms[rng.below(paradigms.size)].split(',') {
      if rng.below(3) > 0 { stem_of[stem + ending] = stem }
    }
  }

  stem_of
}

fn require_most(what: Str, part: Int, whole: Int) {
  percent = 100 * part / whole
  Console.print("{what}: {percent}%")
  require_that("{what} are at least 95%", percent >= 95)
}

fn main() {
  stem_of = made_up_language()
  var corpus = Corpus.new(), form_counts = Map<Text, Int>()
  for word, stem in stem_of {
    corpus.add_word(word)
    form_counts.increment(stem)
  }

  model = Model.learn(corpus)
  var offered = 0, right = 0, wanted = 0
  for word, stem in stem_of {
    relatives = model.expand(word).words[1..]
    offered += relatives.size
    right += relatives.count(relative => stem_of[relative] == stem)
    wanted += form_counts[stem] - 1
  }

  require_most("relatives offered that are right", right, offered)
  require_most("true relatives that are offered", right, wanted)
}

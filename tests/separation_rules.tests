// Checks the rules for separating words that weren't learned from, on made-up languages.

import random
import wordfamilies { Expansion, Model, Pieces }

import ./languages { Language, Trial, all_forms, forms_of }

fn queries() -> List<Text> { all_forms() + forms_of("zebra") }

// Separates new words from their own relatives, from words that are spelled alike, and from others.
fn drawn_separations(model: Model, seed: u32) -> List<(Text, Text)> {
  var rng = random.new(seed), pairs = List<(Text, Text)>()
  words = queries()
  for at, word in words {
    if model.family(word) is not none or rng.below(3) > 0 { continue }
    others = match rng.below(3) {
      0 => model.expand(word).words
      1 => copy words[at..].first_items(6)
      else => words
    }

    other = others[rng.below(others.size)]
    if other != word {
      pairs.push(if rng.below(2) == 0 { (word, other) } else { (other, word) })
    }
  }

  pairs
}

fn separated_from(word: Str, pairs: [(Text, Text)]) -> List<Text> {
  pairs.filter_map(((a, b)) => if a == word { b } else if b == word { a } else { none })
}

// Returns the relatives that a new word should have, given a model with no such separations.
fn relatives_left(word: Str, plain: Model, pairs: [(Text, Text)]) -> List<Text> {
  expansion = plain.expand(word)
  offered = expansion.words[1..]
  kept = offered.filter(form => not separated_from(form, pairs).any(other => offered.has(other)))
  is_alone = separated_from(word, pairs).any(other => {
    theirs = plain.expand(other)
    kept.has(other) or theirs.basis is :inferred and theirs.words[1..] == offered
  })

  if is_alone { [] } else { kept }
}

test "separating new words takes away just what the rules say" (trial: Trial, has_joins: Bool) {
  drawn = if has_joins { trial.joined_language() } else { trial.language() }
  language = Language { ..drawn, separations: [] }
  plain = language.learn(trial.options())
  separations = drawn_separations(plain, trial.seed)
  model = Language { ..language, separations }.learn(trial.options())
  expect model.families == plain.families

  for word in queries().filter(word => plain.family(word) is none) {
    relatives = relatives_left(word, plain, separations)
    if relatives.is_empty() {
      expect model.expand(word) == Expansion { words: [word], basis: :unknown }
      expect model.pieces(word) == Pieces { prefix: "", stem: word, suffix: "" }
    } else {
      expect model.expand(word) == Expansion { ..plain.expand(word), words: [word] + relatives }
      expect model.pieces(word) == plain.pieces(word)
    }
  }
}

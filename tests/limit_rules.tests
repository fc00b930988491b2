// Checks the rules for a limit on expansions, on made-up languages.

import wordfamilies { Options }

import ./languages { Trial, all_forms, forms_of, links_of, reached }

// This goes from shorter than most expansions to longer than most.
type MaxSize = Int where 1 <= it <= 20

fn queries() -> List<Text> { all_forms() + forms_of("zebra") + ["odd", "other", ""] }

fn limited(trial: Trial, limit: MaxSize) -> Options {
  Options { ..trial.options(), max_expansion_size: limit }
}

test "with no joins, a shortened expansion is the start of the full one" (
  trial: Trial,
  limit: MaxSize,
) {
  language = trial.language()
  plain = language.learn(trial.options())
  model = language.learn(limited(trial, limit))
  for word in queries() {
    (full, short) = (plain.expand(word), model.expand(word))
    expect short.words == full.words.first_items(limit)
    expect short.words.size + short.left_out == full.words.size and full.left_out == 0
  }
}

// Drops the last word that isn't joined, until the rest fit or all of them are joined.
fn plainly_shortened(take words: List<Text>, joined: Set<Text>, limit: MaxSize) -> List<Text> {
  while words.size > limit {
    last = words.find_last_where(word => not joined.has(word)) else break
    _ = words.remove(last)
  }

  words
}

test "with joins, only the last of the words that aren't joined are left out" (
  trial: Trial,
  limit: MaxSize,
) {
  language = trial.joined_language()
  links = links_of(language.joins)
  plain = language.learn(trial.options())
  model = language.learn(limited(trial, limit))
  for word in queries() {
    (full, short) = (plain.expand(word), model.expand(word))
    joined = reached(word, links)
    expect Set.of(short.words).has_all(joined)
    expect short.words == plainly_shortened(full.words, joined, limit)
    expect short.words.size + short.left_out == full.words.size
  }
}

test "the limit changes no family, pattern, lookalike, pieces or basis" (
  trial: Trial,
  limit: MaxSize,
  has_joins: Bool,
) {
  language = if has_joins { trial.joined_language() } else { trial.language() }
  plain = language.learn(trial.options())
  model = language.learn(limited(trial, limit))
  expect model.families == plain.families and model.patterns == plain.patterns
  expect model.lookalikes == plain.lookalikes
  for word in queries() {
    expect model.family(word) == plain.family(word) and model.pieces(word) == plain.pieces(word)
    expect model.expand(word).basis == plain.expand(word).basis
  }
}

// Checks the rules in NOTES.md on made-up languages.

import random
import wordfamilies { Corpus, Model, Options }

import ./languages {
  Language, Trial, all_forms, fixed_trials, forms_of, links_made, reached, words_made,
}

test "each word that was learned from is in one family, and has its stem" (trial: Trial) {
  language = trial.language()
  model = language.learn(trial.options())
  learned =
    language.counts.filter(((_, count)) => count >= trial.min_count).map(((word, _)) => word)
  expect model.families.flat_map(family => family.words).sorted() == learned.sorted()

  for family in model.families {
    expect family.words.size == 1 or family.stem.char_count() >= trial.min_stem_size
    for word in family.words {
      expect model.family(word) == family and model.pieces(word).stem == family.stem
    }
  }
}

test "each pattern has enough stems, saves bits and makes real relatives" (trial: Trial) {
  options = trial.options()
  model = trial.language().learn(options)
  expect Set.of(model.patterns.map(each => (each.side, each.affixes))).size == model.patterns.size

  for at, pattern in model.patterns {
    expect pattern.stems.size >= options.min_stems and pattern.saved_bits > 0.0
    expect Set.of(pattern.affixes).size == pattern.affixes.size >= 2
    expect pattern.affixes.all(affix => affix.char_count() <= options.max_affix_size)
    expect options.sides != if pattern.side is :suffix { :prefixes } else { :suffixes }
    for stem in pattern.stems {
      expect stem.char_count() >= options.min_stem_size
      words = words_made(pattern, stem)
      family = model.family(words[0]) else panic("{words[0]} is in no family")
      expect words.all(word => family.words.has(word)) and family.patterns.has(at)
    }
  }
}

test "a family is held together by its own patterns and nothing else" (trial: Trial) {
  model = trial.language().learn(trial.options())
  for family in model.families {
    expect Set.of(family.patterns).size == family.patterns.size
    links = family.patterns.flat_map(at => links_made(model.patterns[at]))
    expect reached(family.words[0], links) == Set.of(family.words)
  }
}

test "any word's pieces spell it, and its expansion has it and keeps to joins and separations" (
  trial: Trial,
  stranger: Text,
) {
  for language in [trial.language(), trial.joined_language()] {
    model = language.learn(trial.options())
    for word in all_forms() + forms_of(stranger) + ["odd", "other"] {
      pieces = model.pieces(word)
      expect "{pieces.prefix}{pieces.stem}{pieces.suffix}" == word

      expansion = model.expand(word).words
      words = Set.of(expansion)
      expect expansion[0] == word and words.size == expansion.size
      expect language.joins.all(((first, second)) => words.has(first) == words.has(second))
      for (first, second) in language.separations + model.lookalikes {
        expect not (words.has(first) and words.has(second))
      }
    }
  }
}

// Returns the stem of each learned word that has just this prefix and suffix around it.
fn stems_between(model: Model, prefix: Str, suffix: Str, min_stem_size: Int) -> List<Text> {
  model.families
    .flat_map(family => family.words)
    .filter_map(word => Text(try (try word.strip_prefix(prefix)).strip_suffix(suffix)))
    .filter(stem => stem.char_count() >= min_stem_size)
}

test "at least half of the words with a new word's affix have each guessed form" (trial: Trial) {
  model = trial.language().learn(trial.options())
  for word in forms_of("zebra") {
    expansion = model.expand(word)
    if expansion.basis is not :guessed { continue }
    expect expansion.words.size >= 2

    pieces = model.pieces(word)
    stems = stems_between(model, pieces.prefix, pieces.suffix, trial.min_stem_size)
    for form in expansion.words[1..] {
      (prefix, after) = form.cut_text(pieces.stem)
      suffix = after else panic("{form} doesn't have the stem of {word}")
      having = stems.count(stem => model.family("{prefix}{stem}{suffix}") is not none)
      expect 2 * having >= stems.size > 0
    }
  }
}

// Gives a language in another order, with each join twice, and with its pairs either way around.
fn shuffled_corpus(language: Language, edit rng: random.Rng) -> Corpus {
  var words = Language { counts: language.counts, documents: language.documents }
  rng.shuffle(edit words.counts)
  rng.shuffle(edit words.documents)

  var calls = language.separations.map(pair => (false, pair))
  calls.append((language.joins + language.joins).map(pair => (true, pair)))
  rng.shuffle(edit calls)

  var corpus = Corpus.new()
  are_words_first = rng.below(2) == 0
  if are_words_first { words.add_to(edit corpus) }
  for (is_join, (a, b)) in calls {
    (first, second) = if rng.below(2) == 0 { (a, b) } else { (b, a) }
    if is_join { corpus.join(first, second) } else { corpus.separate(first, second) }
  }

  if not are_words_first { words.add_to(edit corpus) }
  corpus
}

test "the order of the input doesn't matter, and nor do repeated joins" (trial: Trial) {
  var rng = random.new(trial.seed)
  for language in [trial.language(), trial.joined_language()] {
    model = language.learn(trial.options())
    shuffled = Model.learn(shuffled_corpus(language, edit rng), trial.options())
    expect shuffled.families == model.families and shuffled.patterns == model.patterns
    expect shuffled.lookalikes == model.lookalikes and model.lookalikes.is_sorted()
    for word in all_forms() {
      expect shuffled.expand(word) == model.expand(word)
        and shuffled.pieces(word) == model.pieces(word)
    }
  }
}

test "a list of arbitrary words can be learned from" (words: List<Text>, options: Options) {
  var corpus = Corpus.new()
  for word in words.filter(word => not word.is_empty()) {
    for form in forms_of(word) { corpus.add_word(form) }
  }

  model = Model.learn(corpus, options)
  expect words.all(word => model.expand(word).words.has(word))
}

// The tests above would pass if nothing were ever learned.
test "the made-up languages have patterns, lookalikes and every kind of expansion" {
  models = fixed_trials().map(trial => trial.language().learn(trial.options()))
  expect models.all(model => not model.patterns.is_empty())
  expect models.any(model => not model.lookalikes.is_empty())
  bases = models.flat_map(model => (all_forms() + ["zebras"]).map(word => model.expand(word).basis))
  expect Set.of(bases).size == 4
}

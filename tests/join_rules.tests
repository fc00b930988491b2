// Checks the rules for joins on made-up languages. rules.tests has those that hold with or without.

import wordfamilies { Options }

import ./languages { Language, Trial, all_forms, fixed_trials, links_made, links_of, reached }

// The same language with no joins, but with the counts that they give.
fn only_counted(language: Language, min_count: Int) -> Language {
  var counts = Map.of_pairs(language.counts)
  for word in links_of(language.joins).flat_map(link => link) {
    counts[word] = max(counts.get(word) else 0, min_count)
  }

  Language { ..language, counts: counts.into_list(), joins: [] }
}

test "a family is all that joins and patterns lead to, and lists just those patterns" (
  trial: Trial,
) {
  language = trial.joined_language()
  model = language.learn(trial.options())
  counts = Map.of_pairs(only_counted(language, trial.min_count).counts)
  links = model.patterns.map(pattern => links_made(pattern))
  all_links = links_of(language.joins) + links.flat_map(each => each)
  expect model.patterns.all(pattern => pattern.stems.size >= trial.options().min_stems)

  for family in model.families {
    expect Set.of(family.words) == reached(family.words[0], all_links)
    expect family.words == family.words.sorted_by(word => (-counts[word], word[..]))
    expect family.stem == model.pieces(family.words[0]).stem
    expect family.patterns.is_sorted()
    for at, made in links {
      expect family.patterns.count(each => each == at)
        == Int(made.any(link => family.words.has(link[0])))
    }
  }
}

test "with nothing to keep apart, joins only add counts" (trial: Trial, has_bystander: Bool) {
  var language = Language { ..trial.joined_language(), separations: [], documents: [] }

  // No pattern or join reaches this word, so nothing has to give way to it.
  if has_bystander {
    language.counts.push(("7", 9))
    language.separations = all_forms().map(word => (word, "7"))
  }

  model = language.learn(trial.options())
  plain =
    Language { ..only_counted(language, trial.min_count), separations: [] }.learn(trial.options())
  expect model.patterns == plain.patterns
  expect model.families.sum(family => family.words.size)
    == plain.families.sum(family => family.words.size)
  for word in plain.families.flat_map(family => family.words) {
    expect model.pieces(word) == plain.pieces(word)
  }
}

// With this much caution there are no patterns, so only forms that are one affix from a stem are
// weighed.
fn close_lookalikes(language: Language, trial: Trial) -> List<(Text, Text)> {
  language.learn(Options { ..trial.options(), caution: Int.max_value() }).lookalikes
}

test "the close lookalikes are those that the counts give, less the joined ones" (trial: Trial) {
  var language = trial.joined_language()
  language.separations = []
  found = close_lookalikes(only_counted(language, trial.min_count), trial)

  // Drawn joins are seldom between lookalikes.
  if found.first() is some((first, second)) { language.joins.push((second, first)) }

  links = links_of(language.joins)
  expected = found.filter(((first, second)) => not reached(first, links).has(second))
  expect close_lookalikes(language, trial) == expected

  // Which distant forms are weighed depends on the patterns, and those can give way to a join.
  lookalikes = language.learn(trial.options()).lookalikes
  expect lookalikes.filter(pair => found.has(pair)) == expected
  expect lookalikes.all(((first, second)) => not reached(first, links).has(second))
}

// The tests above would say little if joins and separations never got in a pattern's way.
test "the made-up languages have patterns that give way to joins" {
  giving_way = fixed_trials().count(trial => {
    language = trial.joined_language()
    plain = only_counted(language, trial.min_count)
    language.learn(trial.options()).patterns != plain.learn(trial.options()).patterns
  })

  expect giving_way >= 4
}

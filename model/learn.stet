// Builds a model from a corpus.

part of model

// Learns families and patterns from a corpus. The model doesn't change if the corpus does later.
pub fn Model.learn(corpus: Corpus, options: Options = Options {}) -> Model {
  spec plain = learn_without_limit(corpus, Options { ..options, max_expansion_size: none })

  claim identical(result, Model { ..plain, max_expansion_size: options.max_expansion_size })

  // The learner is never shown the limit, so it can't depend on it.
  var model = learn_without_limit(corpus, Options { ..options, max_expansion_size: none })
  model.max_expansion_size = options.max_expansion_size
  model
}

fn learn_without_limit(corpus: Corpus, options: Options) -> Model {
  claim result.separations == corpus.ties.separations and result.joins == corpus.ties.joins
  claim identical(result.tie_index, corpus.ties.index) and result.max_expansion_size is none
  claim every word: Text {
    (result.family(word) is not none)
      == (is_in(word, corpus.ties.joins)
        or corpus.counts.get(word) is some(count) and count >= options.min_count)
  }

  claim every pattern in result.patterns {
    pattern.stems.size >= options.min_stems and pattern.saved_bits > 0.0
  }

  // Only a chain of joins and patterns puts two words in one family, as chains.stet explains.
  claim every boundary: List<Text> {
    if pairs_respect(result.joins, boundary) and patterns_respect(result.patterns, boundary) {
      families_respect(result.families, boundary)
    }
  }

  ties = corpus.ties
  vocabulary = Vocabulary(corpus.counts, options.min_count, words_in(ties.joins))
  candidates = Candidates(vocabulary, options)
  space = SearchSpace { candidates, spelling: Spelling(vocabulary.words), options }
  SearchResult { patterns, grouping, lookalikes } =
    take find_families(vocabulary, space, ties, corpus.occurrences)

  var families = families_of(vocabulary, grouping)
  prove are_apart_in_list(ties.separations, families) and are_apart_in_list(lookalikes, families)
  prove every (first, second) in ties.joins {
    vocabulary.words.has(first)
      and vocabulary.words.has(second)
      and number_of(first, vocabulary, grouping) == number_of(second, vocabulary, grouping)
  }

  prove are_together_in_list(ties.joins, families)
  prove every family in families {
    has_joined_word(family, ties.joins) or has_stems(family, vocabulary, grouping.stems)
  }

  prove every pattern in patterns { is_followed(pattern, families) } by {
    shared_is_followed(pattern, grouping, families)
  }

  family_of = index_of(families)
  credit_patterns(edit families, patterns, family_of)
  prove are_together_in_list(ties.joins, families)
  analogies = Analogies(space, patterns)
  Model {
    families,
    patterns,
    lookalikes,
    separations: ties.separations,
    joins: ties.joins,
    family_of,
    vocabulary,
    stems: grouping.stems,
    analogies,
    tie_index: ties.index,
  }
}

fn words_in(pairs: [(Text, Text)]) -> Set<Str> {
  claim every word: Text { result.has(word) == is_in(word, pairs) }

  var words = Set<Str>()
  words.reserve(pairs.size)
  for (first, second) in pairs {
    words.add(first)
    words.add(second)
  }

  words
}

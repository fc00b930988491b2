// Turns the groups of numbered words into the families that a caller sees.

must only panic explicitly

import ./chains { are_on_one_side }
import ./cuts { Affix, Span, attached, pieces_of }
import ./grouping { Grouping }
import ./search { Pattern, is_shared }
import ./vocabulary { Vocabulary }

pub data Family {
  // The stem of the first word, which the others have too unless some of them were joined. Another
  // family may have the same stem.
  stem: Text,
  // The commonest word is first.
  words: List<Text>,
  // The patterns behind any of these words, as positions in the model's `patterns`.
  patterns: List<Size> = [],
}

// The index finds each word in its family, so no word is in two families.
pub spec fn is_index(family_of: Map<Text, Size>, families: [Family]) -> Bool {
  (every word, at in family_of { at < families.size and families[at].words.has(word) })
    and every at, family in families {
      every word in family.words { family_of.get(word) == at }
    }
}

pub spec fn Family.has(self, text: [u8]) -> Bool {
  any word in @words { word == text }
}

// Whether a family has the word that each of a pattern's affixes makes of a stem.
pub spec fn Family.follows(self, pattern: Pattern, stem: [u8]) -> Bool {
  every affix in pattern.affixes { @has(attached(stem, pattern.side, affix)) }
}

// Whether a pattern has two or more different affixes, and each of its stems does take them all.
pub spec fn is_followed(pattern: Pattern, families: [Family]) -> Bool {
  pattern.affixes.size >= 2 and has_no_repeats(pattern.affixes) and every stem in pattern.stems {
    any family in families { family.follows(pattern, stem) }
  }
}

// Whether each word's family has all the words of its group.
pub spec fn lists_groups(families: [Family], grouping: Grouping) -> Bool {
  (every word in 0..grouping.stems.size {
    any family in families { family.has(grouping.word_at(word)) }
  })
    and every family in families {
      every a in 0..grouping.stems.size {
        every b in 0..grouping.stems.size {
          if family.has(grouping.word_at(a)) and grouping.group(a) == grouping.group(b) {
            family.has(grouping.word_at(b))
          }
        }
      }
    }
}

pub proof fn shared_is_followed(pattern: Pattern, grouping: Grouping, families: [Family]) {
  require is_shared(pattern, grouping), lists_groups(families, grouping)

  claim is_followed(pattern, families)

  prove every stem in pattern.stems {
    any family in families { family.follows(pattern, stem) }
  }
}

// Whether no family crosses a boundary.
pub spec fn families_respect(families: [Family], boundary: [Text]) -> Bool {
  every family in families {
    every first in family.words {
      every second in family.words { are_on_one_side(first, second, boundary) }
    }
  }
}

// Whether a stem is at a word's span.
pub spec fn has_stem(word: Text, stem: Text, vocabulary: Vocabulary, stems: [Span]) -> Bool {
  vocabulary.words.position(word) is some(at) and at < stems.size and stems[at].of(word) == stem
}

pub spec fn has_first_stem(family: Family, vocabulary: Vocabulary, stems: [Span]) -> Bool {
  family.words.size > 0 and has_stem(family.words[0], family.stem, vocabulary, stems)
}

pub spec fn has_stems(family: Family, vocabulary: Vocabulary, stems: [Span]) -> Bool {
  every word in family.words { has_stem(word, family.stem, vocabulary, stems) }
}

// Whether a family's words all have its stem, or else one of them was joined.
pub spec fn is_uniform_or_joined(
  family: Family,
  vocabulary: Vocabulary,
  grouping: Grouping,
) -> Bool {
  has_stems(family, vocabulary, grouping.stems) or any word in family.words {
    vocabulary.words.position(word) is some(at) and grouping.was_joined.get(at) == true
  }
}

pub spec fn has_no_repeats(words: [Text]) -> Bool { words.all_distinct(word => word) }

pub fn families_of(vocabulary: Vocabulary, grouping: Grouping) -> List<Family> {
  proved require identical(grouping.words, vocabulary.words)

  claim lists_groups(result, grouping)
  claim every word in vocabulary.words {
    any family in result { family.words.has(word) }
  }

  claim every family in result {
    every word in family.words { vocabulary.words.has(word) }
  }

  claim every family in result { has_no_repeats(family.words) and family.patterns.is_empty() }
  claim every family in result { has_first_stem(family, vocabulary, grouping.stems) }
  claim every family in result { is_uniform_or_joined(family, vocabulary, grouping) }

  claim every boundary: List<Text> {
    if grouping.respects(boundary) { families_respect(result, boundary) }
  } by {
    if grouping.respects(boundary) {
      listed_families_respect(result, vocabulary, grouping, boundary)
    }
  }

  // Two words are listed together exactly when the grouping has them in one family.
  claim every a in vocabulary.words {
    every b in vocabulary.words {
      if number_of(a, vocabulary, grouping) == number_of(b, vocabulary, grouping) {
        any family in result { family.words.has(a) and family.words.has(b) }
      }
    }
  }

  claim every i, family in result {
    every j, other in result {
      every a in family.words {
        every b in other.words {
          (i == j) == (number_of(a, vocabulary, grouping) == number_of(b, vocabulary, grouping))
        }
      }
    }
  }

  families = family_order(grouping).map(number => family_from(number, vocabulary, grouping))

  prove every word in 0..vocabulary.words.size {
    vocabulary.words.position(vocabulary.words.key_at(word)) == word
      and grouping.word_at(word) == vocabulary.words.key_at(word)
  }

  families
}

proof fn listed_families_respect(
  families: [Family],
  vocabulary: Vocabulary,
  grouping: Grouping,
  boundary: [Text],
) {
  require identical(grouping.words, vocabulary.words), grouping.respects(boundary)
  require every family in families {
    every a in family.words {
      every b in family.words {
        vocabulary.words.has(a)
          and number_of(a, vocabulary, grouping) == number_of(b, vocabulary, grouping)
      }
    }
  }

  claim families_respect(families, boundary)
}

// Returns each family's number once. They come in the order of their first groups, because a
// group's number doesn't depend on the order of the input.
fn family_order(grouping: Grouping) -> List<Size> {
  claim result.all_distinct(number => number)
  claim every word in 0..grouping.stems.size { result.has(grouping.family(word)) }
  claim every number in result {
    number < grouping.stems.size and grouping.kinship.partition.members[number].size > 0
  }

  var numbers = Set<Size>()
  for group, members in grouping.partition.members {
    invariant every word in 0..grouping.stems.size {
      if grouping.group(word) < group { numbers.has(grouping.family(word)) }
    }

    if members.first() is some(word) { numbers.add(grouping.kinship.family_of(word)) }
  }

  numbers.keys()
}

// Returns the number of a word's family, or -1 if it has none.
pub spec fn number_of(word: Text, vocabulary: Vocabulary, grouping: Grouping) -> Int {
  at = vocabulary.words.position(word) else return -1
  grouping.family(at)
}

fn family_from(number: Size, vocabulary: Vocabulary, grouping: Grouping) -> Family {
  proved require identical(grouping.words, vocabulary.words)
  proved require number < grouping.stems.size
    and grouping.kinship.partition.members[number].size > 0

  claim every word: Text {
    result.words.has(word) == (number_of(word, vocabulary, grouping) == number)
  }

  claim has_no_repeats(result.words) and result.patterns.is_empty()
  claim has_first_stem(result, vocabulary, grouping.stems)
  claim is_uniform_or_joined(result, vocabulary, grouping)

  ranked = commonest_first(grouping.kinship.partition.members[number], vocabulary)
  words = words_at(ranked, vocabulary)
  prove every word in 0..grouping.stems.size {
    ranked.has(word) == (grouping.family(word) == number)
  }

  prove (every word in ranked { grouping.stem_of(word) == grouping.stem_of(ranked[0]) })
    or any word in ranked { grouping.was_joined[word] }
  prove every at, word in ranked { grouping.word_at(word) == words[at] }
  Family { stem: pieces_of(words[0], grouping.stems[ranked[0]]).stem, words }
}

fn commonest_first(words: [Size], vocabulary: Vocabulary) -> List<Size> {
  proved require words.all_distinct(word => word)
    and every word in words { word < vocabulary.words.size }

  claim result.size == words.size and result.all_distinct(word => word)
  claim every word in result { words.has(word) }
  claim every word in words { result.has(word) }

  var keys = words.map(word => (-vocabulary.counts[word], word))
  keys.sort()
  keys.map(key => key.1)
}

fn words_at(positions: [Size], vocabulary: Vocabulary) -> List<Text> {
  proved require positions.all_distinct(at => at)
    and every at in positions { at < vocabulary.words.size }

  claim result.size == positions.size and has_no_repeats(result)
  claim every i, word in result { vocabulary.words.position(word) == positions[i] }
  claim every word: Text {
    result.has(word) == (vocabulary.words.position(word) is some(at) and positions.has(at))
  }

  positions.map(at => vocabulary.words.key_at(at))
}

pub fn index_of(families: [Family]) -> Map<Text, Size> {
  proved require every i, family in families {
    every j in 0..i {
      every word in family.words { not families[j].words.has(word) }
    }
  }

  claim is_index(result, families)

  var family_of = Map<Text, Size>()
  for at, family in families {
    for word in family.words { family_of[word] = at }
  }

  family_of
}

// Whether the families differ only in their patterns, which are all positions below the count.
pub spec fn are_credited(families: [Family], before: [Family], pattern_count: Int) -> Bool {
  families.size == before.size and every at, family in families {
    family.words == before[at].words
      and family.stem == before[at].stem
      and every pattern in family.patterns { pattern < pattern_count }
  }
}

// Tells each family which patterns made it.
pub fn credit_patterns(
  edit families: List<Family>,
  patterns: [Pattern],
  family_of: Map<Text, Size>,
) {
  proved require is_index(family_of, families)
  proved require every pattern in patterns { is_followed(pattern, families) }
  proved require every family in families { family.patterns.is_empty() }

  claim are_credited(families, old families, patterns.size)

  for at, pattern in patterns {
    affix = Affix { side: pattern.side, text: pattern.affixes[0] }
    for stem in pattern.stems {
      word = affix.attach(stem)
      families[family_of[word]].patterns.push_unique(at)
    }
  }
}

// What was learned from a corpus, and how a word is looked up in it.

part model/learn, model/new_words, model/laws

import ./corpus { Corpus }
import ./learning/analogies { Analogies, Analogy }
import ./learning/bits { Spelling }
import ./learning/candidates { Candidates }
import ./learning/chains { pairs_respect }
import ./learning/cuts { Pieces, Span, pieces_of }
import ./learning/family_list {
  Family, credit_patterns, families_of, families_respect, has_first_stem, has_no_repeats, has_stems,
  index_of, is_followed, is_index, number_of, shared_is_followed,
}
import ./learning/family_search { SearchResult, find_families }
import ./learning/first_families { is_in }
import ./learning/options { Options, Positive }
import ./learning/proposals { SearchSpace }
import ./learning/search { Pattern, patterns_respect }
import ./learning/ties { TieIndex }
import ./learning/vocabulary { Vocabulary, text_at }
import ./limit { is_part_of, keeps_right_words, shortened }

// How much is known about an expansion's words.
pub type Basis =
  // The word was learned from, and these are from its family.
  | learned
  // The word is new, but a pattern links it to a known word, and these are from its family.
  | inferred
  // The word is new, and so are these forms, which words with its affix usually have.
  | guessed
  // Nothing is known about the word, so it stands alone.
  | unknown

pub data Expansion {
  // The words to search for. The one that was asked about is first, and none is repeated.
  words: List<Text>,
  basis: Basis,
  // How many more words there would be with no `max_expansion_size`.
  left_out: Size = 0,
}

pub type Model {
  // A word that has no relatives is a family of its own.
  pub readonly families: List<Family>,
  // These are in the order that they were accepted, which puts the most useful near the start.
  pub readonly patterns: List<Pattern>,
  // The pairs of words that the documents kept apart.
  pub readonly lookalikes: List<(Text, Text)>,
  // The pairs of words that the caller separated.
  pub readonly separations: List<(Text, Text)>,
  // The pairs of words that the caller joined.
  pub readonly joins: List<(Text, Text)>,
  family_of: Map<Text, Size>,
  vocabulary: Vocabulary,
  stems: List<Span>,
  analogies: Analogies,
  // The two lists above are only for the caller to read. Lookups ask this.
  tie_index: TieIndex,
  max_expansion_size: Positive? = none,
}
  // Words that the caller or the documents separated never share a family.
  claim are_apart_in_list(@separations, @families) and are_apart_in_list(@lookalikes, @families)

  // Words that the caller joined always do.
  claim are_together_in_list(@joins, @families)

  claim every (first, second) in @separations { @tie_index.has_separation(first, second) }
  claim every (first, second) in @joins { @tie_index.are_joined(first, second) }
  claim is_index(@family_of, @families)
  claim every word in @vocabulary.words { @family_of.has(word) }
  claim every family in @families { has_no_repeats(family.words) }

  claim @stems.size == @vocabulary.words.size
    and every at, stem in @stems { stem.fits(text_at(@vocabulary.words, at)) }
  claim every family in @families { has_first_stem(family, @vocabulary, @stems) }
  claim every family in @families {
    has_joined_word(family, @joins) or has_stems(family, @vocabulary, @stems)
  }

  claim every family in @families {
    every at in family.patterns { at < @patterns.size }
  }

  // A pattern's stems share it: each makes a word with each of its affixes, all in one family.
  claim every pattern in @patterns { is_followed(pattern, @families) }

// Whether no family in a finished list has both words of a pair.
spec fn are_apart_in_list(pairs: [(Text, Text)], families: [Family]) -> Bool {
  every (first, second) in pairs {
    every family in families { not (family.words.has(first) and family.words.has(second)) }
  }
}

spec fn are_together_in_list(pairs: [(Text, Text)], families: [Family]) -> Bool {
  every (first, second) in pairs {
    any family in families { family.words.has(first) and family.words.has(second) }
  }
}

spec fn has_joined_word(family: Family, joins: [(Text, Text)]) -> Bool {
  any word in family.words { is_in(word, joins) }
}

// Returns the family of a word that was learned from, or none for any other word.
pub fn Model.family(self, word: Str) -> read Family? {
  claim (result is not none) == any family in @families { family.words.has(word) }
  claim if result is some(family) { family.words.has(word) and @families.has(family) }

  @families[try @family_of.get(word)]
}

// Cuts a word around the stem that patterns give it. A word that wasn't learned from is cut by the
// pattern that its expansion comes from, and is all stem if there's none.
pub fn Model.pieces(self, word: Str) -> Pieces {
  claim result.prefix + result.stem + result.suffix == word
  claim if @family(word) is some(family) {
    if family.words.first() == word or not has_joined_word(family, @joins) {
      result.stem == family.stem
    }
  }

  at = @vocabulary.words.position(word) else return pieces_of(word, @interpret_new_word(word).stem)
  pieces_of(word, @stems[at])
}

// Returns the words that a search for this one should match. Relatives come commonest first, and
// `max_expansion_size` leaves out the last of them, apart from any that were joined to this word.
pub fn Model.expand(self, word: Str) -> Expansion {
  spec whole = @full_expansion(word)

  claim result.words.first() == word and has_no_repeats(result.words)
  claim result.basis == whole.basis and is_part_of(result.words, whole.words)
  claim result.words.size + result.left_out == whole.words.size
  claim if @max_expansion_size is some(limit) and whole.words.size > limit {
    keeps_right_words(word, result.words, whole.words, limit, @tie_index)
  } else {
    result == whole
  }

  // Only the caller's own joins can put an expansion over the limit.
  claim if @max_expansion_size is some(limit) and result.words.size > limit {
    every other in result.words { @tie_index.are_joined(word, other) }
  }

  claim every (first, second) in @separations {
    not (result.words.has(first) and result.words.has(second))
  }

  full = @full_expansion(word)
  limit = @max_expansion_size else return full
  words = shortened(word, full.words, limit, @tie_index)
  Expansion { words, basis: full.basis, left_out: full.words.size - words.size }
}

// Returns the expansion that there would be with no limit.
fn Model.full_expansion(self, word: Str) -> Expansion {
  claim result.words.first() == word and result.left_out == 0
  claim has_no_repeats(result.words)
  claim (result.basis is :learned) == (@family(word) is not none)
  claim if @family(word) is some(family) {
    every other: Text { result.words.has(other) == family.words.has(other) }
  }

  // A new word brings in one whole family or no learned word at all, as its basis says.
  claim if result.basis is :inferred {
    any family in @families { result.words[1..] == family.words }
  }

  claim if result.basis is :guessed {
    every family in @families {
      every other in result.words { not family.words.has(other) }
    }
  }

  claim if result.basis is :unknown { result.words.size == 1 }

  claim every (first, second) in @separations {
    not (result.words.has(first) and result.words.has(second))
  }

  if @family(word) is some(family) { return expansion(word, family.words, :learned) }
  interpretation = @interpret_new_word(word)
  expansion(word, interpretation.relatives, interpretation.basis)
}

fn expansion(word: Str, relatives: [Text], basis: Basis) -> Expansion {
  claim result.words.first() == word and result.basis == basis
  claim every other: Text {
    result.words.has(other) == (other == word or relatives.has(other))
  }

  claim if has_no_repeats(relatives) { has_no_repeats(result.words) }

  var words: List<Text> = [word]
  words.append(relatives.filter(relative => relative != word))
  Expansion { words, basis }
}

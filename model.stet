// What was learned from a corpus.

import ./corpus { Corpus }
import ./learning/analogies { Analogies, Analogy }
import ./learning/bits { Spelling }
import ./learning/candidates { Candidates }
import ./learning/chains { pairs_respect }
import ./learning/cuts { Pieces, Span, pieces_of }
import ./learning/family_list {
  Family, credit_patterns, families_of, families_respect, has_first_stem, has_no_repeats, has_stems,
  index_of, is_followed, is_index, number_of, shared_is_followed,
}
import ./learning/options { Options }
import ./learning/outcome { Outcome, find_families }
import ./learning/proposals { Evidence }
import ./learning/search { Pattern, patterns_respect }
import ./learning/start { is_in }
import ./learning/vocabulary { Vocabulary, text_at }
import ./limit { Limit, is_part_of }

// How much is known about an expansion's words.
pub type Basis =
  // The word was learned from, and these are from its family.
  | learned
  // The word is new, but a pattern links it to a known word, and these are from its family.
  | inferred
  // The word is new, and so are these forms, which words with its affix usually have.
  | guessed
  // Nothing is known about the word, so it stands alone.
  | unknown

pub data Expansion {
  // The words to search for. The one that was asked about is first, and none is repeated.
  words: List<Text>,
  basis: Basis,
  // How many more words there would be with no `max_expansion_size`.
  left_out: Size = 0,
}

pub type Model {
  // A word that has no relatives is a family of its own.
  pub readonly families: List<Family>,
  // These are in the order that they were accepted, which puts the most useful near the start.
  pub readonly patterns: List<Pattern>,
  // The pairs of words that the documents kept apart.
  pub readonly lookalikes: List<(Text, Text)>,
  // The pairs of words that the caller separated.
  pub readonly separations: List<(Text, Text)>,
  // The pairs of words that the caller joined.
  pub readonly joins: List<(Text, Text)>,
  family_of: Map<Text, Size>,
  vocabulary: Vocabulary,
  stems: List<Span>,
  analogies: Analogies,
  // For each separated word, the words that it was separated from.
  separated_from: Map<Text, List<Text>>,
  limit: Limit? = none,
}
  // Words that the caller or the documents separated never share a family.
  claim are_apart(@separations, @families) and are_apart(@lookalikes, @families)

  // Words that the caller joined always do.
  claim are_together(@joins, @families)

  claim every (first, second) in @separations {
    first != second and lists_both_ways(@separated_from, first, second)
  }
  claim if @limit is some(limit) { limit.ties.joins == @joins }
  claim is_index(@family_of, @families)
  claim every word in @vocabulary.words { @family_of.has(word) }
  claim every family in @families { has_no_repeats(family.words) }

  claim @stems.size == @vocabulary.words.size
    and every at, stem in @stems { stem.fits(text_at(@vocabulary.words, at)) }
  claim every family in @families { has_first_stem(family, @vocabulary, @stems) }
  claim every family in @families {
    has_joined_word(family, @joins) or has_stems(family, @vocabulary, @stems)
  }

  claim every family in @families {
    every at in family.patterns { at < @patterns.size }
  }

  // A pattern's stems share it: each makes a word with each of its affixes, all in one family.
  claim every pattern in @patterns { is_followed(pattern, @families) }

spec fn are_apart(pairs: [(Text, Text)], families: [Family]) -> Bool {
  every (first, second) in pairs {
    every family in families { not (family.words.has(first) and family.words.has(second)) }
  }
}

spec fn are_together(pairs: [(Text, Text)], families: [Family]) -> Bool {
  every (first, second) in pairs {
    any family in families { family.words.has(first) and family.words.has(second) }
  }
}

// Learns families and patterns from a corpus. The model doesn't change if the corpus does later.
pub fn Model.learn(corpus: Corpus, options: Options = Options {}) -> Model {
  spec plain = learn_without_limit(corpus, Options { ..options, max_expansion_size: none })

  claim identical(result, Model { ..plain, limit: result.limit })
  claim result.limit?.max_size == options.max_expansion_size
  claim if result.limit is some(limit) { identical(limit.ties, corpus.ties) }

  // The learner is never shown the limit, so it can't depend on it.
  var model = learn_without_limit(corpus, Options { ..options, max_expansion_size: none })
  model.limit = options.max_expansion_size.map(max_size => Limit { max_size, ties: corpus.ties })
  model
}

fn learn_without_limit(corpus: Corpus, options: Options) -> Model {
  claim result.separations == corpus.ties.separations and result.joins == corpus.ties.joins
  claim result.limit is none
  claim every word: Text {
    (result.family(word) is not none)
      == (is_in(word, corpus.ties.joins)
        or corpus.counts.get(word) is some(count) and count >= options.min_count)
  }

  claim every pattern in result.patterns {
    pattern.stems.size >= options.min_stems and pattern.saved_bits > 0.0
  }

  // Only a chain of joins and patterns puts two words in one family, as chains.stet explains.
  claim every boundary: List<Text> {
    if pairs_respect(result.joins, boundary) and patterns_respect(result.patterns, boundary) {
      families_respect(result.families, boundary)
    }
  }

  ties = corpus.ties
  vocabulary = Vocabulary(corpus.counts, options.min_count, words_in(ties.joins))
  candidates = Candidates(vocabulary, options)
  evidence = Evidence { candidates, spelling: Spelling(vocabulary.words), options }
  Outcome { patterns, grouping, lookalikes } =
    take find_families(vocabulary, evidence, ties, corpus.occurrences)

  var families = families_of(vocabulary, grouping)
  prove are_apart(ties.separations, families) and are_apart(lookalikes, families)
  prove every (first, second) in ties.joins {
    vocabulary.words.has(first)
      and vocabulary.words.has(second)
      and number_of(first, vocabulary, grouping) == number_of(second, vocabulary, grouping)
  }

  prove are_together(ties.joins, families)
  prove every family in families {
    has_joined_word(family, ties.joins) or has_stems(family, vocabulary, grouping.stems)
  }

  prove every pattern in patterns { is_followed(pattern, families) } by {
    shared_is_followed(pattern, grouping, families)
  }

  family_of = index_of(families)
  credit_patterns(edit families, patterns, family_of)
  prove are_together(ties.joins, families)
  analogies = Analogies(evidence, patterns)
  Model {
    families,
    patterns,
    lookalikes,
    separations: ties.separations,
    joins: ties.joins,
    family_of,
    vocabulary,
    stems: grouping.stems,
    analogies,
    separated_from: partners_in(ties.separations),
  }
}

spec fn has_joined_word(family: Family, joins: [(Text, Text)]) -> Bool {
  any word in family.words { is_in(word, joins) }
}

fn words_in(pairs: [(Text, Text)]) -> Set<Text> {
  claim every word: Text { result.has(word) == is_in(word, pairs) }

  var words = Set<Text>()
  for (first, second) in pairs {
    words.add(first)
    words.add(second)
  }

  words
}

spec fn lists_both_ways(partners: Map<Text, List<Text>>, first: Text, second: Text) -> Bool {
  (partners.get(first) is some(words) and words.has(second))
    and (partners.get(second) is some(others) and others.has(first))
}

fn partners_in(pairs: [(Text, Text)]) -> Map<Text, List<Text>> {
  claim every (first, second) in pairs { lists_both_ways(result, first, second) }

  var partners = Map<Text, List<Text>>()
  for (first, second) in pairs {
    partners.get_or_insert(first, []).push(second)
    partners.get_or_insert(second, []).push(first)
  }

  partners
}

// Returns the family of a word that was learned from, or none for any other word.
pub fn Model.family(self, word: Str) -> read Family? {
  claim (result is not none) == any family in @families { family.words.has(word) }
  claim if result is some(family) { family.words.has(word) and @families.has(family) }

  @families[try @family_of.get(word)]
}

// Cuts a word around the stem that patterns give it. A word that wasn't learned from is cut by the
// pattern that its expansion comes from, and is all stem if there's none.
pub fn Model.pieces(self, word: Str) -> Pieces {
  claim result.prefix + result.stem + result.suffix == word
  claim if @family(word) is some(family) {
    if family.words.first() == word or not has_joined_word(family, @joins) {
      result.stem == family.stem
    }
  }

  at = @vocabulary.words.position(word) else return pieces_of(word, @read_unseen(word).stem)
  pieces_of(word, @stems[at])
}

// Returns the words that a search for this one should match. Relatives come commonest first, and
// `max_expansion_size` leaves out the last of them, apart from any that were joined to this word.
pub fn Model.expand(self, word: Str) -> Expansion {
  spec whole = @full_expansion(word)

  claim result.words.first() == word and has_no_repeats(result.words)
  claim result.basis == whole.basis and is_part_of(result.words, whole.words)
  claim result.words.size + result.left_out == whole.words.size
  claim if @limit is some(limit) and whole.words.size > limit.max_size {
    limit.is_obeyed(word, result.words, whole.words)
  } else {
    result == whole
  }

  // Only the caller's own joins can put an expansion over the limit.
  claim if @limit is some(limit) and result.words.size > limit.max_size {
    every other in result.words { limit.ties.are_joined(word, other) }
  }

  claim every (first, second) in @separations {
    not (result.words.has(first) and result.words.has(second))
  }

  full = @full_expansion(word)
  limit = @limit else return full
  words = limit.shorten(word, full.words)
  Expansion { words, basis: full.basis, left_out: full.words.size - words.size }
}

// Returns the expansion that there would be with no limit.
fn Model.full_expansion(self, word: Str) -> Expansion {
  claim result.words.first() == word and result.left_out == 0
  claim has_no_repeats(result.words)
  claim (result.basis is :learned) == (@family(word) is not none)
  claim if @family(word) is some(family) {
    every other: Text { result.words.has(other) == family.words.has(other) }
  }

  // A new word brings in one whole family or no learned word at all, as its basis says.
  claim if result.basis is :inferred {
    any family in @families { result.words[1..] == family.words }
  }

  claim if result.basis is :guessed {
    every family in @families {
      every other in result.words { not family.words.has(other) }
    }
  }

  claim if result.basis is :unknown { result.words.size == 1 }

  claim every (first, second) in @separations {
    not (result.words.has(first) and result.words.has(second))
  }

  if @family(word) is some(family) { return expansion(word, family.words, :learned) }
  reading = @read_unseen(word)
  expansion(word, reading.relatives, reading.basis)
}

fn expansion(word: Str, relatives: [Text], basis: Basis) -> Expansion {
  claim result.words.first() == word and result.basis == basis
  claim every other: Text {
    result.words.has(other) == (other == word or relatives.has(other))
  }

  claim if has_no_repeats(relatives) { has_no_repeats(result.words) }

  var words: List<Text> = [word]
  words.append(relatives.filter(relative => relative != word))
  Expansion { words, basis }
}

// What the patterns make of a word that wasn't learned from.
data Reading { basis: Basis, stem: Span, relatives: List<Text> = [] }

fn Model.read_unseen(self, word: Str) -> Reading {
  claim result.stem.fits(word) and result.basis is not :learned
  claim has_no_repeats(result.relatives)
  claim if result.basis is :guessed {
    every form in result.relatives { not @family_of.has(form) }
  }

  claim every (first, second) in @separations {
    not (result.relatives.has(first) and result.relatives.has(second))
  }

  claim every other in @partners(word) { not result.relatives.has(other) }
  claim if result.basis is :inferred and not @family_of.has(word) {
    @nearest_family(word) is some(at)
      and @families.get(at)?.words == result.relatives
      and every other in @partners(word) { @nearest_family(other) != at }
  }

  claim if result.basis is :inferred {
    any link in @analogies.for_word(word) {
      @is_commonest(link, @analogies.for_word(word))
        and result.stem == link.stem
        and @family(link.form)?.words == result.relatives
    }
  }

  alone = Reading { basis: :unknown, stem: Span { start: 0, end: word.size } }
  prove alone.stem.fits(word)
  analogies = @analogies.for_word(word)
  if @best_link(analogies) is some(best) {
    family = @family_of[best.form]
    if @partners(word).any(other => @nearest_family(other) == family) { return alone }
    return Reading { basis: :inferred, stem: best.stem, relatives: @families[family].words }
  }

  // The longest affix is the most telling: "flurries" is likelier from "flurry" than "flurrie".
  guesses = analogies.filter(analogy => analogy.is_usual)
  stem = guesses.min_by(guess => guess.stem.end - guess.stem.start)?.stem else return alone
  forms = guesses.filter(guess => guess.stem == stem).map(guess => guess.form)
  prove every form in forms { not @family_of.has(form) }

  // A prefix and a suffix could spell the same form, as "ha" does of "haha".
  relatives = @without_separated_pairs(Set.of(forms))
  if relatives.is_empty() or @partners(word).any(other => relatives.has(other)) { return alone }
  Reading { basis: :guessed, stem, relatives }
}

// Leaves out both words of each separation that's between two of these.
fn Model.without_separated_pairs(self, words: Set<Text>) -> List<Text> {
  claim has_no_repeats(result) and every word in result { words.has(word) }
  claim every (first, second) in @separations { not (result.has(first) and result.has(second)) }

  words.keys().filter(word => not @partners(word).any(other => words.has(other)))
}

// Returns the words that this one was separated from.
fn Model.partners(self, word: Str) -> [Text] { @separated_from.get(word) else [] }

// Returns the position of a word's family. For a new word, that's the one that it would be linked
// to if it had no separations.
fn Model.nearest_family(self, word: Str) -> Size? {
  @family_of.get(word) else @family_of.get((try @best_link(@analogies.for_word(word))).form)
}

// Returns the analogy that leads to the commonest learned word, since a rare one may be a typo. In
// a tie, the one that's likeliest to hold wins.
fn Model.best_link(self, analogies: [Analogy]) -> Analogy? {
  claim if result is some(link) {
    (any each in analogies { identical(each, link) }) and @is_commonest(link, analogies)
  } else {
    every analogy in analogies { not @family_of.has(analogy.form) }
  }

  links = analogies.filter(analogy => @family_of.has(analogy.form))
  highest = try links.map(link => @vocabulary.count_of(link.form)).max()
  links.filter(link => @vocabulary.count_of(link.form) == highest).max_by(link => link.spare_bits)
}

// Whether an analogy leads to a learned word, and none of the others leads to a commoner one.
spec fn Model.is_commonest(self, link: Analogy, analogies: [Analogy]) -> Bool {
  @family_of.has(link.form) and every other in analogies {
    if @family_of.has(other.form) {
      @vocabulary.count_of(other.form) <= @vocabulary.count_of(link.form)
    }
  }
}

// Of the learned words that patterns link a new word to, the commonest gives it its family and its
// pieces.
pub proof fn new_word_follows_commonest_link(model: Model, word: Str) {
  spec analogies = model.analogies.for_word(word)
  spec expansion = model.full_expansion(word)

  claim if expansion.basis is :inferred {
    any link in analogies {
      model.is_commonest(link, analogies)
        and model.family(link.form)?.words == expansion.words[1..]
        and model.pieces(word).stem == link.stem.of(word)
    }
  }

  spec reading = model.read_unseen(word)
  prove if expansion.basis is :inferred {
    reading.basis is :inferred and reading.relatives == expansion.words[1..]
  }

  prove if expansion.basis is :inferred { model.pieces(word).stem == reading.stem.of(word) }
}

// Two separated words never get the same family, whether or not they were learned from.
pub proof fn separated_words_get_different_families(model: Model, first: Text, second: Text) {
  require model.separations.has((first, second))

  spec one = model.full_expansion(first)
  spec other = model.full_expansion(second)

  claim if one.basis is :learned | :inferred and other.basis is :learned | :inferred {
    every word in one.words { not other.words.has(word) }
  }

  prove model.partners(first).has(second) and model.partners(second).has(first)
  prove if one.basis is :learned | :inferred {
    model.nearest_family(first) is some(at)
      and every word in one.words { word == first or model.family_of.get(word) == at }
  }

  prove if other.basis is :learned | :inferred {
    model.nearest_family(second) is some(at)
      and every word in other.words { word == second or model.family_of.get(word) == at }
  }

  prove if one.basis is :learned | :inferred and other.basis is :learned | :inferred {
    model.nearest_family(first) != model.nearest_family(second)
  }
}

// Whatever the limit, the word at the start of a chain of joins expands to each of the others.
pub proof fn joined_words_expand_to_each_other(model: Model, chain: [Text], end: Size) {
  require 1 <= end < chain.size
  require every at in 0..end {
    model.joins.has((chain[at], chain[at + 1])) or model.joins.has((chain[at + 1], chain[at]))
  }

  claim model.expand(chain[0]).words.has(chain[end])
  claim model.family(chain[0]) is some(family) and family.words.has(chain[end])
  claim if model.limit is some(limit) { limit.ties.are_joined(chain[0], chain[end]) }

  if end > 1 { joined_words_expand_to_each_other(model, chain, end - 1) }
}

// The full expansion that `expand` shortens is the one that a model with no limit gives.
pub proof fn limit_changes_nothing_learned(corpus: Corpus, options: Options, word: Str) {
  spec unlimited = Options { ..options, max_expansion_size: none }

  claim if Model.learn(corpus, options) returns model
      and Model.learn(corpus, unlimited) returns plain {
    identical(model.families, plain.families)
      and identical(model.patterns, plain.patterns)
      and model.lookalikes == plain.lookalikes
      and model.pieces(word) == plain.pieces(word)
      and model.full_expansion(word) == plain.expand(word)
  }
}

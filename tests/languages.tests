// Made-up languages, whose few stems and affixes overlap in awkward ways: one stem is inside
// another, and an affix can be read as part of a stem.

import random
import wordfamilies { Corpus, Model, Options, Pattern, Sides }

import ./samples { borrowed, padded }

const stems: List<Text> = [
  "pas", "pass", "passé", "répa", "sas", "ssss", "жук", "жуки", "x2", "tomb",
]

const prefixes: List<Text> = ["", "ré", "s"]
const suffixes: List<Text> = ["", "s", "és", "ss", "и", "ssions"]

pub type Small = Int where 1 <= it <= 3

// This goes from shorter than most of the affixes to longer than all of them.
pub type AffixSize = Int where 1 <= it <= 7

pub data Trial {
  seed: u32,
  sides: Sides,
  min_stems: Small,
  min_stem_size: Small,
  max_affix_size: AffixSize,
  min_count: Small,
  caution: Small,
}

pub data Language {
  counts: List<(Text, Int)> = [],
  joins: List<(Text, Text)> = [],
  separations: List<(Text, Text)> = [],
  documents: List<List<Text>> = [],
}

// A few fixed trials, for showing that the made-up languages have what the other tests look for.
pub fn fixed_trials() -> List<Trial> {
  List.filled_by(8, seed => Trial {
    seed: u32(seed),
    sides: :both,
    min_stems: 2,
    min_stem_size: 3,
    max_affix_size: 5,
    min_count: 2,
    caution: 1,
  })
}

pub fn Trial.options(self) -> Options {
  Options {
    sides: @sides,
    min_stems: @min_stems + 1,
    min_stem_size: @min_stem_size,
    max_affix_size: @max_affix_size,
    min_count: @min_count,
    caution: @caution,
  }
}

pub fn forms_of(stem: Str) -> List<Text> {
  prefixes.flat_map(prefix => suffixes.map(suffix => "{prefix}{stem}{suffix}"))
}

pub fn all_forms() -> List<Text> { Set.of(stems.flat_map(stem => forms_of(stem))).keys() }

fn pick(edit rng: random.Rng, words: [Text]) -> Text { words[rng.below(words.size)] }

pub fn Trial.language(self) -> Language {
  var rng = random.new(@seed), language = Language {}
  forms = all_forms()
  density = 2 + rng.below(8)
  for word in forms {
    if rng.below(10) < density { language.counts.push((word, rng.below(8))) }
  }

  for _ in 0..rng.below(12) {
    relatives = forms_of(pick(edit rng, stems))
    (first, second) = (pick(edit rng, relatives), pick(edit rng, relatives))
    if first != second { language.separations.push((first, second)) }
  }

  // Repeating a few documents makes their words common enough to be judged.
  for _ in 0..rng.below(4) {
    document = List.filled_by(12, _ => pick(edit rng, forms))
    language.documents.grow_by(60, padded(borrowed(document), rng.below(250)))
  }

  language
}

// The same language with some joins, and some separations of words that only a join could relate.
pub fn Trial.joined_language(self) -> Language {
  var rng = random.new(@seed ^ 1), language = @language()
  words = all_forms() + ["odd", "other"]
  for _ in 0..=rng.below(30) {
    (first, second) = (pick(edit rng, words), pick(edit rng, words))
    joins = language.joins + [(first, second)]
    group = reached(first, links_of(joins))
    if first == second or language.separations.any(((a, b)) => group.has(a) and group.has(b)) {
      continue
    }

    language.joins = joins
    (near_first, near_second) =
      (first + pick(edit rng, suffixes), second + pick(edit rng, suffixes))
    if rng.below(2) == 0 and not reached(near_first, links_of(joins)).has(near_second) {
      language.separations.push((near_first, near_second))
    }
  }

  language
}

pub fn links_of(joins: [(Text, Text)]) -> List<List<Text>> { joins.map(((a, b)) => [a, b]) }

// Returns all that a chain of links leads to from a word.
pub fn reached(word: Str, links: [List<Text>]) -> Set<Text> {
  var words = Set<Text>.of([word])
  loop {
    before = words.size
    for link in links {
      if link.any(each => words.has(each)) { words.extend(link) }
    }

    if words.size == before { return words }
  }
}

pub fn Language.add_to(self, edit corpus: Corpus) {
  for (word, count) in @counts { corpus.add_word(word, count) }
  for (first, second) in @joins { corpus.join(first, second) }
  for (first, second) in @separations { corpus.separate(first, second) }
  for document in @documents { corpus.add_occurrences(borrowed(document)) }
}

pub fn Language.learn(self, options: Options) -> Model {
  var corpus = Corpus.new()
  @add_to(edit corpus)
  Model.learn(corpus, options)
}

pub fn words_made(pattern: Pattern, stem: Str) -> List<Text> {
  pattern.affixes.map(affix => if pattern.side is :suffix { stem + affix } else { affix + stem })
}

// Returns the words that a pattern links, for each of its stems.
pub fn links_made(pattern: Pattern) -> List<List<Text>> {
  pattern.stems.map(stem => words_made(pattern, stem))
}

// A document with fewer than 32 different words is no evidence about any two words.

import random
import wordfamilies { Corpus, Model }

import ./languages { Trial, all_forms }
import ./samples { add_copies, borrowed, corpus_of, inflected, padded }

fn shop() -> Corpus {
  corpus_of(inflected("shirt table garden river window basket", "_ _s"), 10)
}

fn expect_together(corpus: Corpus) {
  model = Model.learn(corpus)
  expect model.expand("shirt").words == ["shirt", "shirts"]
  expect model.lookalikes.is_empty()
}

fn expect_apart(corpus: Corpus) {
  model = Model.learn(corpus)
  expect model.expand("shirt").words == ["shirt"]
  expect model.lookalikes == [("shirt", "shirts")]
}

// "shirt" and "shirts" each have their own documents, which use every word `repeats` times.
fn never_meeting(copies: Int, size: Size, repeats: Size = 1) -> Corpus {
  var corpus = shop()
  for form in ["shirt", "shirts"] {
    document = padded([form], size).flat_map(word => List.filled(repeats, word))
    add_copies(edit corpus, copies, document)
  }

  corpus
}

test "titles don't split a singular from its plural, however many there are" {
  var corpus = shop()
  for _ in 0..each(0, 1_000, 2_000, 100_000) {
    corpus.add_document(["blue", "cotton", "shirt", "with", "long", "sleeves"])
    corpus.add_document(["three", "white", "shirts", "for", "the", "office"])
  }

  expect_together(corpus)
}

test "documents of 31 different words are no evidence, however often they repeat them" {
  expect_together(never_meeting(1_000, size: 31, repeats: each(1, 10)))
}

test "documents of 32 different words are evidence, even if most aren't learned from" {
  expect_apart(never_meeting(1_000, size: 32))
}

test "meeting in short documents doesn't clear two words" {
  var corpus = never_meeting(200, size: 129)
  add_copies(edit corpus, 5_000, ["shirt", "shirts"])
  expect_apart(corpus)
}

test "short documents about other things don't make a meeting count for more" {
  var corpus = shop()
  add_copies(edit corpus, 17, padded(["shirt", "shirts"], 44))
  for form in ["shirt", "shirts"] { add_copies(edit corpus, 182, padded([form], 44)) }

  add_copies(edit corpus, 4_000, padded(["about", "others"], each(2, 31)))
  expect_apart(corpus)

  // Among this many longer documents, 17 meetings are more than chance would give.
  add_copies(edit corpus, 4_000, padded(["about", "others"], 32))
  expect_together(corpus)
}

test "every use of a word in a short document is counted" {
  var corpus = shop()
  corpus.add_document(["shirts", "linen", "shirts"])
  model = Model.learn(corpus)
  expect model.family("shirt")?.words == ["shirts", "shirt"]
  expect model.expand("linen").words == ["linen"] and model.expand("linen").basis is :learned
}

test "a short document with an empty word is refused" {
  var corpus = shop()
  expect corpus.add_document(["linen", ""]) fails :empty_word
  expect corpus.add_occurrences(["linen", ""]) fails :empty_word
  expect Model.learn(corpus).family("linen") is none
}

type ShortSize = Int where 0 <= it < 32
type Repeats = Int where 1 <= it <= 2
type Copies = Int where 1 <= it <= 500

// Copies of one short document, which uses each of its `size` different words `repeats` times.
data Titles { seed: u32, size: ShortSize, repeats: Repeats, copies: Copies, is_counted: Bool }

fn Titles.words(self) -> List<Text> {
  var rng = random.new(@seed), forms = all_forms()
  rng.shuffle(edit forms)
  List.filled_by(@size * @repeats, at => forms[at / @repeats])
}

fn Titles.add_to(self, edit corpus: Corpus) {
  document = @words()
  words = borrowed(document)
  for _ in 0..@copies {
    if @is_counted { corpus.add_document(words) } else { corpus.add_occurrences(words) }
  }
}

fn Titles.add_counts_to(self, edit corpus: Corpus) {
  if not @is_counted { return }
  for word in @words() { corpus.add_word(word, @copies) }
}

test "short documents teach just what their counts would, before or after long ones" (
  trial: Trial,
  before: Titles,
  after: Titles,
) {
  var language = trial.language(), with_titles = Corpus.new(), with_counts = Corpus.new()
  before.add_to(edit with_titles)
  language.add_to(edit with_titles)
  after.add_to(edit with_titles)

  language.documents.retain(document => Set.of(document).size >= 32)
  language.add_to(edit with_counts)
  for titles in [before, after] { titles.add_counts_to(edit with_counts) }

  model = Model.learn(with_titles, trial.options())
  expected = Model.learn(with_counts, trial.options())
  expect model.lookalikes == expected.lookalikes
  expect model.families == expected.families and model.patterns == expected.patterns
  expect all_forms().all(word => model.expand(word) == expected.expand(word))
}

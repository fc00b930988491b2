// A document with fewer than 32 different words is no evidence about any two words.

import random
import wordfamilies { Corpus, Model }

import ./languages { Trial, all_forms }
import ./samples { inflected }

fn shop() -> Corpus {
  var corpus = Corpus.new()
  for word in inflected("shirt table garden river window basket", "_ _s").words() {
    corpus.add_word(word, 10)
  }

  corpus
}

fn expect_together(corpus: Corpus) {
  model = Model.learn(corpus)
  expect model.expand("shirt").words == ["shirt", "shirts"]
  expect model.lookalikes.is_empty()
}

test "titles don't split a singular from its plural, however many there are" {
  var corpus = shop()
  for _ in 0..each(0, 1_000, 2_000, 100_000) {
    corpus.add_document(["blue", "cotton", "shirt", "with", "long", "sleeves"])
    corpus.add_document(["three", "white", "shirts", "for", "the", "office"])
  }

  expect_together(corpus)
}

type ShortSize = Int where 0 <= it < 32
type Repeats = Int where 1 <= it <= 2
type Copies = Int where 1 <= it <= 500

// Copies of one short document, which uses each of its `size` different words `repeats` times.
data Titles { seed: u32, size: ShortSize, repeats: Repeats, copies: Copies, is_counted: Bool }

fn Titles.words(self) -> List<Text> {
  var rng = random.new(@seed), forms = all_forms()
  rng.shuffle(edit forms)
  List.filled_by(@size * @repeats, at => forms[at / @repeats])
}

fn Titles.add_to(self, edit corpus: Corpus) {
  document = @words()
  words = document.map(word => word[..])
  for _ in 0..@copies {
    if @is_counted { corpus.add_document(words) } else { corpus.add_occurrences(words) }
  }
}

fn Titles.add_counts_to(self, edit corpus: Corpus) {
  if not @is_counted { return }
  for word in @words() { corpus.add_word(word, @copies) }
}

test "short documents teach just what their counts would, before or after long ones" (
  trial: Trial,
  before: Titles,
  after: Titles,
) {
  var language = trial.language(), with_titles = Corpus.new(), with_counts = Corpus.new()
  before.add_to(edit with_titles)
  language.add_to(edit with_titles)
  after.add_to(edit with_titles)

  language.documents.retain(document => Set.of(document).size >= 32)
  language.add_to(edit with_counts)
  for titles in [before, after] { titles.add_counts_to(edit with_counts) }

  model = Model.learn(with_titles, trial.options())
  expected = Model.learn(with_counts, trial.options())
  expect model.lookalikes == expected.lookalikes
  expect model.families == expected.families and model.patterns == expected.patterns
  expect all_forms().all(word => model.expand(word) == expected.expand(word))
}

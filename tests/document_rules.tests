// Checks the rules for documents, on made-up documents and languages.

import random
import wordfamilies { Corpus, Model }

import ./languages { Language, Trial, all_forms, links_made, links_of, reached }
import ./samples { add_copies, borrowed, corpus_of, english, padded, relatives }

// The size of a document decides how much it counts.

type UpTo200 = Int where 1 <= it <= 200

// Documents of one size, anywhere from a query to a page. Each word of a pair is in `count`.
data Batch { size: UpTo200, count: UpTo200 }

fn Batch.add_to(self, edit corpus: Corpus, first: Str, second: Str, meetings: Int) {
  add_copies(edit corpus, meetings, padded([first, second], @size))
  add_copies(edit corpus, @count - meetings, padded([first], @size))
  add_copies(edit corpus, @count - meetings, padded([second], @size))
  add_copies(edit corpus, 20 * @count, padded(["about", "others"], 32))
}

test "forms that meet as often as real ones do stay together, in documents of any size" (
  batches: [Batch; 2],
) {
  var corpus = corpus_of(english())
  for batch in batches {
    // In Spanish and Russian messages, about 1 in 500 of the words beside a form is its relative.
    // They meet more often than that in English and Finnish ones.
    meetings = batch.count * (batch.size - 1) / 500
    batch.add_to(edit corpus, "river", "rivers", meetings)
  }

  expect relatives(Model.learn(corpus), "river") == "river rivers"
}

test "words that never meet in long documents are split, whatever other ones they're in" (
  batch: Batch,
) {
  var corpus = corpus_of(english())
  for each in [Batch { size: 200, count: 100 }, batch] {
    each.add_to(edit corpus, "new", "news", meetings: 0)
  }

  expect Model.learn(corpus).lookalikes == [("new", "news")]
}

// No family has two words that the documents show to be lookalikes. These documents leave no doubt,
// so the check needs none of the learner's arithmetic.

const topic_count = 4

// A word that's in a topic is on every one of its pages.
data Topics { of_word: Map<Text, List<Int>> }

// Some of the language's words get a topic. If there are go-betweens, a few get a second one.
fn Topics.new(language: Language, seed: u32, has_go_betweens: Bool) -> Topics {
  var rng = random.new(seed), of_word = Map<Text, List<Int>>()
  rarity = 2 + rng.below(5)
  for (word, _) in language.counts {
    if rng.below(rarity) > 0 { continue }
    count = if has_go_betweens and rng.below(5) == 0 { 2 } else { 1 }
    of_word[word] = List.filled_by(count, _ => rng.below(topic_count))
  }

  Topics { of_word }
}

fn Topics.learn(self, language: Language, trial: Trial) -> Model {
  var corpus = Corpus.new()
  Language { ..language, documents: [] }.add_to(edit corpus)
  for topic in 0..topic_count {
    words = @of_word.filter_map((word, topics) => if topics.has(topic) { word[..] } else { none })
    add_copies(edit corpus, 120, padded(words, 129))
  }

  // With these, two words that share a topic meet far more often than by chance.
  add_copies(edit corpus, 600, padded([], 32))
  Model.learn(corpus, trial.options())
}

fn Topics.meet(self, first: Str, second: Str) -> Bool {
  @of_word[first].any(topic => @of_word[second].has(topic))
}

fn Topics.has_go_between(self, first: Str, second: Str, stem: Str) -> Bool {
  @of_word.any((third, _) => third.contains(stem) and @meet(third, first) and @meet(third, second))
}

fn expect_no_lookalikes_together(trial: Trial, has_joins: Bool, has_go_betweens: Bool) {
  language = if has_joins { trial.joined_language() } else { trial.language() }
  topics = Topics(language, trial.seed, has_go_betweens)
  model = topics.learn(language, trial)
  joins = links_of(language.joins)
  links = model.patterns.flat_map(pattern => links_made(pattern))

  for family in model.families {
    common = family.words.filter(word => topics.of_word.has(word))
    has_joined_word = joins.any(pair => family.words.has(pair[0]))
    for at, first in common {
      // In such a family, only words that patterns link are weighed, and not if they're joined.
      weighed = if has_joined_word {
        reached(first, links).difference(reached(first, joins))
      } else {
        Set.of(common)
      }

      stem = model.pieces(first).stem
      for second in common[at + 1..].filter(word => weighed.has(word)) {
        expect topics.meet(first, second) or topics.has_go_between(first, second, stem)
      }
    }
  }

  // Splitting every family would pass the check above.
  expect model.lookalikes.all(((first, second)) => not topics.meet(first, second))
}

test "two common words of a family meet, or each meets a third with their stem" (
  trial: Trial,
  has_joins: Bool,
  has_go_betweens: Bool,
) {
  expect_no_lookalikes_together(trial, has_joins, has_go_betweens)
}

// Here "passéи" and "répassи" also read as prefixes on the stem "и", and "rétombи" goes with both.
test "two words that are cleared as forms of one stem are still weighed as forms of another" {
  trial = Trial {
    seed: 19,
    sides: :both,
    min_stems: 1,
    min_stem_size: 1,
    max_affix_size: 6,
    min_count: 1,
    caution: 1,
  }

  expect_no_lookalikes_together(trial, has_joins: false, has_go_betweens: true)
}

// Short documents are nothing but counts.

type ShortSize = Int where 0 <= it < 32
type Repeats = Int where 1 <= it <= 2
type Copies = Int where 1 <= it <= 500

// Copies of one short document, which uses each of its `size` different words `repeats` times.
data Titles { seed: u32, size: ShortSize, repeats: Repeats, copies: Copies, is_counted: Bool }

fn Titles.words(self) -> List<Text> {
  var rng = random.new(@seed), forms = all_forms()
  rng.shuffle(edit forms)
  List.filled_by(@size * @repeats, at => forms[at / @repeats])
}

fn Titles.add_to(self, edit corpus: Corpus) {
  document = @words()
  words = borrowed(document)
  for _ in 0..@copies {
    if @is_counted { corpus.add_document(words) } else { corpus.add_occurrences(words) }
  }
}

fn Titles.add_counts_to(self, edit corpus: Corpus) {
  if not @is_counted { return }
  for word in @words() { corpus.add_word(word, @copies) }
}

test "short documents teach just what their counts would, before or after long ones" (
  trial: Trial,
  before: Titles,
  after: Titles,
) {
  var language = trial.language(), with_titles = Corpus.new(), with_counts = Corpus.new()
  before.add_to(edit with_titles)
  language.add_to(edit with_titles)
  after.add_to(edit with_titles)

  language.documents.retain(document => Set.of(document).size >= 32)
  language.add_to(edit with_counts)
  for titles in [before, after] { titles.add_counts_to(edit with_counts) }

  model = Model.learn(with_titles, trial.options())
  expected = Model.learn(with_counts, trial.options())
  expect model.lookalikes == expected.lookalikes
  expect model.families == expected.families and model.patterns == expected.patterns
  expect all_forms().all(word => model.expand(word) == expected.expand(word))
}

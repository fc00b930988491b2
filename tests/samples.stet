// Words and documents for the tests to learn from. This isn't a .tests file, since the scripts in
// test/ use it too.

import random
import wordfamilies { Corpus, Model }

// Returns a corpus that has `count` uses of a word for each time that the text has it.
pub fn corpus_of(text: Str, count: Int = 1) -> Corpus {
  var corpus = Corpus.new()
  for word in text.words() { corpus.add_word(word, count) }
  corpus
}

// Returns each stem in each of the frames, where a frame's _ stands for the stem.
pub fn inflected(stems: Str, frames: Str) -> Text {
  stems.words()
    .list()
    .flat_map(stem => frames.words().map(frame => frame.replace("_", stem)))
    .join(" ")
}

pub fn english() -> Text {
  verbs = inflected("walk jump climb paint print", "_ _s _ed _ing")
  silent_e = inflected("creat danc mov smil", "_e _es _ed _ing")
  nouns = inflected("garden window table river new", "_ _s")
  "{verbs} {silent_e} {nouns} the and glass king thing"
}

// The words of the README's example.
pub fn example_counts() -> List<(Text, Int)> {
  verbs = inflected("walk jump climb paint", "_ _s _ed _ing")
  nouns = inflected("explain garden river table new", "_ _s")
  verbs.words().map(word => (Text(word), 10)) + nouns.words().map(word => (Text(word), 3))
}

pub fn example(more: [(Text, Int)] = []) -> Corpus {
  var corpus = Corpus.new()
  for (word, count) in example_counts() + more { corpus.add_word(word, count) }
  corpus
}

// Returns the README's example, and `count` uses of each word of a text.
pub fn example_with(text: Str, count: Int) -> Corpus {
  example(text.words().map(word => (Text(word), count)))
}

// Returns random letters, taken from each of the alphabets in turn.
pub fn made_up_stem(
  edit rng: random.Rng,
  size: Size,
  alphabets: [Str] = ["bdfgklmnprtvzaeiou"],
) -> Text {
  var stem = ""
  for at in 0..size {
    letters = alphabets[at % alphabets.size]
    stem.push_char(Char(letters[rng.below(letters.size)]))
  }

  stem
}

// Returns a document that has these words, and enough numbers beside them to reach a size.
pub fn padded(words: [Str], size: Size) -> List<Text> {
  List.filled_by(max(size, words.size), at => if at < words.size { words[at] } else { "{at}" })
}

// Returns a long document that has the words of a text.
pub fn page(text: Str) -> List<Text> { padded(text.words().list(), 150) }

// Returns a document in the form that a corpus takes it.
pub fn borrowed(document: [Text]) -> List<Str> { document.map(word => word[..]) }

pub fn add_copies(edit corpus: Corpus, copies: Int, document: [Text]) {
  words = borrowed(document)
  for _ in 0..copies { corpus.add_occurrences(words) }
}

// Returns a word's family in sorted order.
pub fn relatives(model: Model, word: Str) -> Text {
  family = model.family(word) else return ""
  family.words.sorted().join(" ")
}

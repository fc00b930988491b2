// Collects what the caller knows about a language, ready to be learned from.

pub type Problem = empty_word | negative_count(Text) | counts_too_large

pub Problem is Shown {
  fn text(self) -> Text {
    match self {
      :empty_word => "a word can't be empty"
      :negative_count(word) => "the count of \"{word}\" is negative"
      :counts_too_large => "the counts add up to more than an Int can hold"
    }
  }
}

// Words are compared exactly as they're given. A call that fails changes nothing.
pub type Corpus {
  internal readonly counts: Map<Text, Int> = Map(),
  // Keeping this within an Int means that no sum of counts can overflow later.
  total: Int = 0,
}

pub fn Corpus.new() -> Corpus { Corpus {} }

// Adds `count` uses of a word to those that it already has.
pub fn Corpus.add_word(edit self, word: Str, count: Int = 1) fails Problem {
  claim if fails { identical(self, old self) }

  if word.is_empty() { fail :empty_word }
  if count < 0 { fail :negative_count(word) }
  @total = @total.checked_add(count) else fail :counts_too_large
  @counts.get_or_insert(word, 0) += count
}

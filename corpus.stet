// Collects what the caller knows about a language, ready to be learned from.

must only panic explicitly

import ./learning/documents { Occurrences }
import ./learning/ties { Ties }

pub type Problem =
  | empty_word
  | negative_count(Text)
  | counts_too_large
  // A word can't be separated from itself.
  | same_word(Text)
  | joined_to_itself(Text)
  // These are the words of a separation, which would also count as joined.
  | joined_and_separated(Text, Text)

pub Problem is Shown {
  fn text(self) -> Text {
    match self {
      :empty_word => "a word can't be empty"
      :negative_count(word) => "the count of \"{word}\" is negative"
      :counts_too_large => "the counts add up to more than an Int can hold"
      :same_word(word) => "\"{word}\" can't be separated from itself"
      :joined_to_itself(word) => "\"{word}\" can't be joined to itself"
      :joined_and_separated(first, second) =>
        "\"{first}\" and \"{second}\" can't be both joined and separated"
    }
  }
}

// Words are compared exactly as they're given. A call that fails changes nothing.
pub type Corpus {
  internal readonly counts: Map<Text, Int> = Map(),
  internal readonly occurrences: Occurrences = Occurrences(),
  internal readonly ties: Ties = Ties(),
  // Keeping this within an Int means that no word's count can overflow.
  total: Int = 0,
}
  claim every _, count in @counts { 0 <= count <= @total }
  claim @total == @counts.values().sum()

  // No call loses a separation, and only `separate` adds one.
  claim every method { (old @ties.separations).is_prefix_of(@ties.separations) }
  claim every method except [separate] { @ties.separations == old @ties.separations }

  // The same goes for joins, and only `join` changes which words count as joined.
  claim every method { (old @ties.joins).is_prefix_of(@ties.joins) }
  claim every method except [join] {
    @ties.joins == old @ties.joins and @ties.joins_alike(old @ties)
  }

  // Adding a count, a join or a separation leaves the documents as they were.
  claim every method except [add_document, add_occurrences] {
    identical(@occurrences, old @occurrences)
  }

// A short document leaves no trace among the documents, and any other is one more of them.
spec fn keeps_only_if_long(words: [Str], before: Occurrences, after: Occurrences) -> Bool {
  if Set.of(words).size < 32 {
    identical(after, before)
  } else {
    after.document_count() == before.document_count() + 1
  }
}

pub fn Corpus.new() -> Corpus { Corpus {} }

// Adds `count` uses of a word to those that it already has.
pub fn Corpus.add_word(edit self, word: Str, count: Int = 1) fails Problem {
  claim fails == (word.is_empty() or count < 0 or old @total + count > Int.max_value())
  claim if fails { identical(self, old self) }
  claim if succeeds {
    @counts.get(word) == ((old @counts).get(word) else 0) + count
  }

  claim every other: Text {
    other == word or @counts.get(other) == (old @counts).get(other)
  }

  if word.is_empty() { fail :empty_word }
  if count < 0 { fail :negative_count(word) }
  @total = @total.checked_add(count) else fail :counts_too_large
  @counts.get_or_insert(word, 0) += count
}

// Counts each of a document's words, and records that they occur together.
pub fn Corpus.add_document(edit self, words: [Str]) fails Problem {
  claim fails == (words.any(word => word.is_empty()) or old @total + words.size > Int.max_value())
  claim if fails { identical(self, old self) }
  claim if succeeds {
    every word: Text {
      (@counts.get(word) else 0) == ((old @counts).get(word) else 0) + words.count_of(word)
    }
  }

  claim if succeeds { keeps_only_if_long(words, old @occurrences, @occurrences) }

  total = @total.checked_add(words.size) else fail :counts_too_large
  @add_occurrences(words)
  for at, word in words {
    invariant every _, count in @counts { 0 <= count <= @total + at }
    invariant @counts.values().sum() == @total + at
    invariant every other: Text {
      (@counts.get(other) else 0) == ((old @counts).get(other) else 0) + words[..at].count_of(other)
    }

    @counts.increment(word)
  }

  @total = total
}

// Records that some words occur in one document, for a caller that has counted them already.
pub fn Corpus.add_occurrences(edit self, words: [Str]) fails Problem {
  claim fails == words.any(word => word.is_empty())
  claim if fails { identical(self, old self) }
  claim identical(@counts, old @counts) and @total == old @total
  claim if succeeds { keeps_only_if_long(words, old @occurrences, @occurrences) }

  if words.any(word => word.is_empty()) { fail :empty_word }
  @occurrences.add_document(words)
}

// Keeps two words out of each other's family and expansions. Neither has to be in the corpus.
pub fn Corpus.separate(edit self, first: Str, second: Str) fails Problem {
  claim fails
    == (first.is_empty()
      or second.is_empty()
      or first == second
      or (old @ties).are_joined(first, second))
  claim if fails { identical(self, old self) }
  claim if succeeds {
    @ties.separations == old @ties.separations + [(first, second)]
  }

  claim identical(self, Corpus { ..old self, ties: @ties })

  if first.is_empty() or second.is_empty() { fail :empty_word }
  if first == second { fail :same_word(first) }
  if @ties.are_joined(first, second) { fail :joined_and_separated(first, second) }
  @ties.separate(first, second)
}

// Puts two words in one family, along with all that either is joined to. Neither has to be in the
// corpus, since a joined word is always learned from.
pub fn Corpus.join(edit self, first: Str, second: Str) fails Problem {
  spec breaks_separation = any (a, b) in old @ties.separations {
    (old @ties).would_join(a, b, first, second)
  }

  claim fails == (first.is_empty() or second.is_empty() or first == second or breaks_separation)
  claim if fails { identical(self, old self) }
  claim if succeeds { @ties.joins == old @ties.joins + [(first, second)] }
  claim if succeeds {
    every a: Text {
      every b: Text {
        @ties.are_joined(a, b) == (old @ties).would_join(a, b, first, second)
      }
    }
  }

  claim identical(self, Corpus { ..old self, ties: @ties })

  if first.is_empty() or second.is_empty() { fail :empty_word }
  if first == second { fail :joined_to_itself(first) }
  if @ties.obstacle(first, second) is some((a, b)) { fail :joined_and_separated(a, b) }
  @ties.join(first, second)
}

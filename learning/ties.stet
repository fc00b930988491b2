// The words that the caller joined or separated, which never contradict each other.

must only panic explicitly

import ./kinship { Kinship, Pair }

pub type Ties {
  pub readonly joins: List<(Text, Text)> = [],
  pub readonly separations: List<(Text, Text)> = [],
  pub readonly index: TieIndex = TieIndex {},
}
  claim @index.kinship.apart.size == @separations.size
    and every at, (first, second) in @separations {
      @index.words.position(first) == @index.kinship.apart[at].first
        and @index.words.position(second) == @index.kinship.apart[at].second
    }

  claim every (first, second) in @joins { @are_joined(first, second) }
  claim every (first, second) in @separations { not @are_joined(first, second) }

// Answers questions about the joins and separations, without going through their lists.
pub type TieIndex {
  // Each word of a join or a separation, at its number in `kinship`.
  words: Set<Text> = Set(),
  kinship: Kinship = Kinship(0),
}
  claim @kinship.word_count() == @words.size

// Whether there's a separation of just these words, in this order.
pub spec fn TieIndex.has_separation(self, first: Str, second: Str) -> Bool {
  any pair in @kinship.apart {
    @words.position(first) == pair.first and @words.position(second) == pair.second
  }
}

fn TieIndex.family_of(self, word: Str) -> Size? { @kinship.family_of(try @words.position(word)) }

// Whether a chain of joins leads from one word to the other, or they're the same word.
pub fn TieIndex.are_joined(self, first: Str, second: Str) -> Bool {
  first == second or @family_of(first) is some(family) and @family_of(second) == family
}

// Whether a word, or one that's joined to it, is separated from any word that passes a test.
pub fn TieIndex.separates_from_any(self, word: Str, test: pure fn(Str) -> Bool) -> Bool {
  claim result or every other in @words {
    not ((@has_separation(word, other) or @has_separation(other, word)) and test(other))
  }

  family = @family_of(word) else return false
  @kinship.avoided_by(family).any(other => test(@words.key_at(other)))
}

pub fn Ties.new() -> Ties {
  claim result.joins.is_empty() and result.separations.is_empty()
  claim every a: Text {
    every b: Text { result.are_joined(a, b) == (a == b) }
  }

  Ties {}
}

pub fn Ties.are_joined(self, first: Str, second: Str) -> Bool { @index.are_joined(first, second) }

// Whether `a` and `b` would count as joined, once `first` was joined to `second`.
pub spec fn Ties.would_join(self, a: Str, b: Str, first: Str, second: Str) -> Bool {
  @are_joined(a, b)
    or @are_joined(a, first) and @are_joined(b, second)
    or @are_joined(a, second) and @are_joined(b, first)
}

// Whether just the same words count as joined in both.
pub spec fn Ties.joins_alike(self, other: Ties) -> Bool {
  every a: Text {
    every b: Text { @are_joined(a, b) == other.are_joined(a, b) }
  }
}

// Returns a separation that joining two words would break, if there's any.
pub fn Ties.obstacle(self, first: Str, second: Str) -> (Text, Text)? {
  claim (result is none) == every (a, b) in @separations { not @would_join(a, b, first, second) }
  claim if result is some((a, b)) {
    @separations.has((a, b)) and @would_join(a, b, first, second)
  }

  (family, other) = (try @index.family_of(first), try @index.family_of(second))
  @separations[try @index.kinship.obstacle(family, other)]
}

pub fn Ties.join(edit self, first: Str, second: Str) {
  proved require @obstacle(first, second) is none

  claim @joins == old @joins + [(first, second)] and @separations == old @separations
  claim every a: Text {
    every b: Text {
      @are_joined(a, b) == (old self).would_join(a, b, first, second)
    }
  }

  pair = Pair { first: @index.number(first), second: @index.number(second) }
  @index.kinship.unite(pair.first, pair.second)
  @joins.push((first, second))
}

pub fn Ties.separate(edit self, first: Str, second: Str) {
  proved require not @are_joined(first, second)

  claim @separations == old @separations + [(first, second)]
  claim @joins == old @joins and @joins_alike(old self)

  pair = Pair { first: @index.number(first), second: @index.number(second) }
  @index.kinship.keep_apart(pair)
  @separations.push((first, second))
}

// Returns a word's number, and gives it one first if it's new.
fn TieIndex.number(edit self, word: Str) -> Size {
  claim @words.position(word) == result
  claim every other in old @words { @words.position(other) == (old @words).position(other) }
  claim @kinship.apart == old @kinship.apart
  claim every a: Text {
    every b: Text { @are_joined(a, b) == (old self).are_joined(a, b) }
  }

  if @words.position(word) is some(number) { return number }

  @words.add(word)
  @kinship.add_word()
  @words.size - 1
}

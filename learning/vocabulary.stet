// The words that are learned from. The rest of the learner refers to a word by its position here.

must only panic explicitly

import ./options { Positive }

// The words are sorted, so that nothing depends on the order in which they were added.
pub type Vocabulary { pub readonly words: Set<Text>, pub readonly counts: List<Int> }
  claim @counts.size == @words.size and every count in @counts { count >= 1 }

// A joined word is always kept, and is given `min_count` if it's any rarer.
pub fn Vocabulary.new(
  counts: Map<Text, Int>,
  min_count: Positive,
  joined: Set<Str> = Set(),
) -> Vocabulary {
  claim every word: Text {
    result.words.has(word)
      == (joined.has(word) or counts.get(word) is some(count) and count >= min_count)
  }

  claim every word in result.words {
    result.count_of(word) == max(counts.get(word) else 0, min_count)
  }

  var kept = counts.keys()
  kept.retain(word => counts[word] >= min_count and not joined.has(word))
  kept.append(joined.map(word => Text(word)))
  kept.sort()
  Vocabulary {
    words: Set.of(kept),
    counts: kept.map(word => max(counts.get(word) else 0, min_count)),
  }
}

// Returns how often a word was used, or 0 if it isn't in the vocabulary.
pub fn Vocabulary.count_of(self, word: Str) -> Int {
  if @words.position(word) is some(position) { @counts[position] } else { 0 }
}

// Returns the word at a position.
pub spec fn text_at(words: Set<Text>, position: Int) -> [u8] {
  if 0 <= position < words.size { words.items()[position].key } else { [] }
}

// The words that are learned from. The rest of the learner refers to a word by its position here.

must only panic explicitly

import ./options { Positive }

// The words are sorted, so that nothing depends on the order in which they were added.
pub type Vocabulary { pub readonly words: Set<Text>, pub readonly counts: List<Int> }
  claim @counts.size == @words.size and every count in @counts { count >= 1 }

pub fn Vocabulary.new(counts: Map<Text, Int>, min_count: Positive) -> Vocabulary {
  claim every word: Text {
    result.words.has(word) == (counts.get(word) is some(count) and count >= min_count)
  }

  var kept = counts.keys()
  kept.retain(word => counts[word] >= min_count)
  kept.sort()
  Vocabulary { words: Set.of(kept), counts: kept.map(word => counts[word]) }
}

// Returns how often a word was used, or 0 if it isn't in the vocabulary.
pub fn Vocabulary.count_of(self, word: Str) -> Int {
  if @words.position(word) is some(position) { @counts[position] } else { 0 }
}

// Returns the word at a position.
pub spec fn text_at(words: Set<Text>, position: Int) -> [u8] {
  if 0 <= position < words.size { words.items()[position].key } else { [] }
}

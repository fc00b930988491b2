// Chooses the words that stay in an expansion that's too long.

must only panic explicitly

import ./learning/options { Positive }
import ./learning/ties { Ties }

pub data Limit { max_size: Positive, ties: Ties }

// Returns the words of an expansion that stay. The word itself and those joined to it always do,
// even past the limit, because joined words are always in each other's expansions. The earliest of
// the others get any places that remain.
pub fn Limit.shorten(self, word: Str, words: [Text]) -> List<Text> {
  var room = @max_size - words.count(other => @ties.are_joined(word, other))
  var kept = List<Text>()
  for other in words {
    if @ties.are_joined(word, other) {
      kept.push(other)
    } else if room > 0 {
      kept.push(other)
      room -= 1
    }
  }

  kept
}

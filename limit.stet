// Chooses the words that stay in an expansion that's too long.

must only panic explicitly

import ./learning/family_list { has_no_repeats }
import ./learning/options { Positive }
import ./learning/ties { TieIndex }

// Whether `short` is `full` with none or more of its words left out, and the rest in the same
// order.
pub spec fn is_part_of(short: [Text], full: [Text]) -> Bool {
  every at, word in short {
    full.find(word) is some(position)
      and every earlier in short[..at] { full.find(earlier) is some(before) and before < position }
  }
}

// Whether the words that stay are the ones that `shortened` describes.
pub spec fn keeps_right_words(
  word: Str,
  short: [Text],
  full: [Text],
  limit: Positive,
  ties: TieIndex,
) -> Bool {
  joined_count = full.count(other => ties.are_joined(word, other))
  short.size == min(full.size, max(limit, joined_count)) and every at, other in full {
    if ties.are_joined(word, other) {
      short.has(other)
    } else {
      not short.has(other) or every earlier in full[..at] { short.has(earlier) }
    }
  }
}

// Returns the words of an expansion that stay. The word itself and those joined to it always do,
// even past the limit, because joined words are always in each other's expansions. The earliest of
// the others get any places that remain.
pub fn shortened(word: Str, words: [Text], limit: Positive, ties: TieIndex) -> List<Text> {
  spec joined_count = words.count(other => ties.are_joined(word, other))

  claim result.size <= words.size
  claim if words.first() == word { result.first() == word }
  claim if has_no_repeats(words) {
    has_no_repeats(result)
      and is_part_of(result, words)
      and keeps_right_words(word, result, words, limit, ties)
  }

  claim if words.size <= limit { result == words }
  claim result.size <= limit or every other in result { ties.are_joined(word, other) }

  var room = limit - words.count(other => ties.are_joined(word, other))
  var kept = List<Text>()
  for at, other in words {
    invariant every each in kept { words.find(each) is some(position) and position < at }
    invariant if at > 0 and words.first() == word { kept.first() == word }
    invariant if has_no_repeats(words) { has_no_repeats(kept) and is_part_of(kept, words) }

    // The joined words' places were set aside at the start, so only the others use up room.
    invariant kept.size + room
      == limit - joined_count + words[..at].count(each => ties.are_joined(word, each))
    invariant if room > 0 { kept == words[..at] }
    invariant limit >= joined_count or every each in kept { ties.are_joined(word, each) }
    invariant room >= 0 or room == limit - joined_count
    invariant room <= limit - joined_count and kept.size <= at
    invariant if has_no_repeats(words) {
      every i in 0..at {
        if kept.has(words[i]) and not ties.are_joined(word, words[i]) {
          every earlier in words[..i] { kept.has(earlier) }
        }
      }
    }

    prove if has_no_repeats(words) { words.find(other) == at }
    if ties.are_joined(word, other) {
      kept.push(other)
    } else if room > 0 {
      kept.push(other)
      room -= 1
    }
  }

  kept
}
